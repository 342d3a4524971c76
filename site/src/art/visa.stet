import ../rules/needs { Need }
import ./need_icon { NeedIcon }

// The mark that a rubber stamp leaves.
pub view Visa(need: Need) {
  <div class="visa need-{need.name}" role="img" aria-label="{need.label} visa">
    <small>"Earth"</small>
    <NeedIcon need={need}/>
    <strong>"{need.label}"</strong>
  </div>
}
