import icons { Icon }
import ../rules/needs { Need }

table drawing(need: Need) -> icons.Drawing {
  :party   => icons.party_popper
  :supper  => icons.soup
  :doctor  => icons.stethoscope
  :repairs => icons.wrench
  :romance => icons.heart
  :family  => icons.users
  :work    => icons.briefcase
  :refuge  => icons.shield
}

pub view NeedIcon(need: Need, ...Icon) {<Icon name={drawing(need)} .../>}
