import ../rules/career { Career }
import ../rules/week { visitors_per_day }

pub view Masthead(career: Career) {
  <header id="masthead" tabindex="-1">
    <h1>"Arrivals From the Reruns"</h1>
    <p class="eyebrow clock">
      "{career.day().label} · "
      match career.stage {
        :memo => "morning"
        :interview
          | :stamped => "visitor {career.number % visitors_per_day + 1} of {visitors_per_day}"
        :postcards | :review => "evening"
      }
    </p>
  </header>
}
