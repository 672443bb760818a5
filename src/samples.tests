// What the other tests share.
import ./config { Config, Invalid }
import ./outline { Problem }
import ./rules { Rules }

pub const edge: Str = embed "../examples/edge.conf"
pub const router_rules: Str = embed "../examples/router.rules"

// The first line of the example's ACL.
pub const port_22 = "  permit tcp from OFFICE port 22\n"

// Lines and headers that both define and use names, which the example doesn't have.
const tangled_rules = """
  replace alias +address = @address
  accumulate pool +pool
  accumulate pool +pool includes @pool
  section zone +zone
  section zone +zone within @zone
  """

pub fn dialect() -> Rules { Rules.parse(router_rules + tangled_rules) }

// The same, but with any number of `bgp` sections, which can then use each other's names.
pub fn many_bgp_rules() -> Text {
  router_rules.replace("section bgp =", "section bgp") + tangled_rules
}

pub fn many_bgp_dialect() -> Rules { Rules.parse(many_bgp_rules()) }

pub fn parsed(text: Str) -> Config { Config.parse(text, dialect()) }

pub fn problems_under(given: Rules, text: Str) -> List<Problem> {
  _ = Config.parse(text, given) catch Invalid(invalid) { return invalid.problems }
  []
}

// These three edit the example, or a part of it.
pub fn set_mtu(text: Str, bytes: Int) -> Text { text.replace("mtu 9000", "mtu {bytes}") }

pub fn add_permit(text: Str, port: Int) -> Text {
  text.replace("  deny ip", "  permit tcp any port {port}\n  deny ip")
}

pub fn add_ntp(text: Str, host: Int) -> Text {
  text.replace("192.0.2.11\n", "192.0.2.11\nntp server 192.0.2.{host}\n")
}

// The example, with another AS number.
pub fn renumbered(number: Int) -> Text { edge.replace("bgp 64500", "bgp {number}") }

// The script that changes the example's AS number. In the tests, a `;` parts a script's commands.
pub fn renumbering(from: Int, to: Int) -> Text {
  "no bgp {from}; bgp {to}; group TRANSIT; policy out EXPORT; exit; "
    + "neighbor 198.51.100.1; remote-as 64501; group TRANSIT; exit; exit"
}
