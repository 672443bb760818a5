// What the other tests share.
import ./config { Config, Invalid }
import ./outline { Problem }
import ./rules { Rules }

pub const edge: Str = embed "../examples/edge.conf"
pub const router_rules: Str = embed "../examples/router.rules"

// Lines and headers that both define and use names, which the example doesn't have.
const tangled_rules = """
  replace alias +address = @address
  accumulate pool +pool
  accumulate pool +pool includes @pool
  section zone +zone
  section zone +zone within @zone
  """

pub fn dialect() -> Rules { Rules.parse(router_rules + tangled_rules) }

// The same, but with any number of `bgp` sections, which can then use each other's names.
pub fn many_bgp_dialect() -> Rules {
  Rules.parse(router_rules.replace("section bgp =", "section bgp") + tangled_rules)
}

pub fn parsed(text: Str) -> Config { Config.parse(text, dialect()) }

pub fn problems_under(given: Rules, text: Str) -> List<Problem> {
  _ = Config.parse(text, given) catch Invalid(invalid) { return invalid.problems }
  []
}

// The example, with another AS number.
pub fn renumbered(number: Int) -> Text { edge.replace("bgp 64500", "bgp {number}") }

// The script that changes the example's AS number. In the tests, a `;` parts a script's commands.
pub fn renumbering(from: Int, to: Int) -> Text {
  "no bgp {from}; bgp {to}; group TRANSIT; policy out EXPORT; exit; "
    + "neighbor 198.51.100.1; remote-as 64501; group TRANSIT; exit; exit"
}
