import random { Rng }
import ./conflict { Side }
import ./generate
import ./merge_model { Dispute, Merge, state }
import ./model { Router, Setting }
import ./outline { Node }
import ./rules { Rules }
import ./sample_routers
import ./samples

fn carried(base: Str, router: Str, mine: Str) -> Text {
  carried_under(samples.dialect(), base, router, mine)
}

// A `/` parts the lines, and the markers are cut short.
fn carried_under(dialect: Rules, base: Str, router: Str, mine: Str) -> Text {
  layouts = [base, router, mine].map(lines => Layout.parse(lines.replace("/", "\n"), dialect))
  merged_text(base: layouts[0], router: layouts[1], mine: layouts[2])
    .replace("<<<<<<< router", "<")
    .replace("=======", "=")
    .replace(">>>>>>> mine", ">")
    .replace("\n", "/")
}

test "if the router's text hasn't changed, mine opens as it is" {
  base = "vlan 1/hostname a"
  expect carried(base, base, "! mine//hostname  b/vlan 1/") == "! mine//hostname  b/vlan 1/"
}

test "the text is the router's, and a replaced line keeps its place" {
  expect carried("vlan 1/hostname a", "! top/hostname  a//vlan  1 /! end/", "vlan 1/hostname b")
    == "! top/hostname b//vlan  1 /! end/"
}

test "an added line follows the nearest one above it that's still there, or goes first" {
  expect carried(
    "vlan 1/vlan 2/vlan 3",
    "vlan 3/vlan 1",
    "vlan 0/vlan 1/vlan 2/vlan 4/vlan 5/vlan 3",
  ) == "vlan 0/vlan 3/vlan 1/vlan 4/vlan 5"
  expect carried("hostname a", "vlan 1/hostname b", "hostname a/vlan 2")
    == "vlan 1/hostname b/vlan 2"
  expect carried("vlan 1", "", "vlan 1/vlan 2") == "vlan 2/"
}

test "an added line follows an ordered one that the router has moved" {
  (a, b) = ("name-server a", "name-server b")
  expect carried("{a}/{b}", "{b}/{a}", "{a}/vlan 1/{b}/vlan 2") == "{b}/vlan 2/{a}/vlan 1"
}

test "an added line goes only as far as its list's order allows" {
  (a, b) = ("name-server a", "name-server b")
  expect carried("{a}/vlan 1", "vlan 1/vlan 2/{a}", "{a}/vlan 1/{b}") == "vlan 1/vlan 2/{a}/{b}"
  expect carried("vlan 1/{b}", "vlan 2/{b}/vlan 1", "vlan 1/{a}/{b}") == "vlan 2/{a}/{b}/vlan 1"
  expect carried("vlan 1/vlan 2/{b}", "vlan 2/{b}/vlan 1", "vlan 1/{a}/vlan 2/vlan 3/{b}")
    == "vlan 2/vlan 3/{a}/{b}/vlan 1"
}

test "an added line goes below all that's in a section, and above the next one's comments" {
  expect carried("vlan 1/vlan 3", "vlan 1/ name a// ! in 1/! for 3/vlan 3", "vlan 1/vlan 2/vlan 3")
    == "vlan 1/ name a// ! in 1/vlan 2/! for 3/vlan 3"
}

test "a removed line leaves the comments above it, and a section takes those inside it" {
  expect carried("hostname a/vlan 1/ name a", "! a/hostname a/! b/vlan 1/ ! c/ name a/ ! d/! e", "")
    == "! a/! b/! e"
}

test "an added line is indented to suit the router's text" {
  expect carried("", "vlan 1/\tname a/bgp 1", "bgp 1/ neighbor a/  remote-as 2")
    == "vlan 1/\tname a/bgp 1/\tneighbor a/\t\tremote-as 2"
  expect carried("", "hostname a", "vlan 1/   name a") == "vlan 1/   name a/hostname a"
  expect carried("", "interface a/    mtu 1/  ip 1", "interface a/ shutdown/ ip 1/ description a")
    == "interface a/    shutdown/    mtu 1/  ip 1/  description a"
}

test "a conflict stands where its setting belongs" {
  base = "interface a/ ip 1/ mtu 1"
  mine = "interface a/\tip 1/\tmtu 3/\tshutdown"
  expect carried(base, "interface a/ ! why/ mtu 2/ ip 1", mine)
    == "interface a/ ! why/</ mtu 2/=/ mtu 3/>/ shutdown/ ip 1"
  expect carried(base, "interface a/ ip 1/ description a", mine)
    == "interface a/ ip 1/</=/ mtu 3/>/ shutdown/ description a"
  expect carried(base, "", mine) == "</=/interface a/\tip 1/\tmtu 3/\tshutdown/>/"
}

test "a conflict gathers its lines, with their comments, and leaves other settings outside" {
  (a, b, c) = ("name-server a", "name-server b", "name-server c")
  expect carried("", "  {a}/  vlan 1/! for b/{b}", c) == "</  {a}/! for b/  {b}/=/  {c}/>/  vlan 1"
  expect carried(a, "", "{b}/vlan 1/{c}/vlan 2") == "</=/{b}/{c}/>/vlan 1/vlan 2/"
}

test "an added line brings the new comments directly above it, and my others are dropped" {
  mine = "! a/hostname b/! b//! c/  ! d/vlan 1/ ! e/ name a/ ! f"
  expect carried("hostname a", "hostname a/bgp 1/\tgroup G", mine)
    == "hostname b/! c/! d/vlan 1/\t! e/\tname a/bgp 1/\tgroup G"
}

test "an old comment isn't brought, even if the router has dropped it" {
  (base, mine) = ("vlan 1/! old/vlan 3", "vlan 1/! old/! new/vlan 2/vlan 3")
  expect carried(base, "{base}/", mine) == "vlan 1/! new/vlan 2/! old/vlan 3/"
  expect carried(base, "vlan 1/vlan 3", mine) == "vlan 1/! new/vlan 2/vlan 3"
  expect carried("vlan 1/ ! old", "vlan 1", "vlan 1/ ! old/ name a") == "vlan 1/ name a"
}

test "a comment is new if it's another copy, or in another section" {
  expect carried("!/vlan 1", "!/vlan 1/", "!/vlan 1/!/vlan 2") == "!/vlan 1/!/vlan 2/"
  expect carried("vlan 1/ ! a/ name a", "vlan 1/ ! a/ name a/", "vlan 2/ ! a/ name a")
    == "vlan 2/ ! a/ name a/"
}

test "my side of a conflict brings its new comments" {
  expect carried("", "name-server a", "! b/name-server b")
    == "</name-server a/=/! b/name-server b/>"
}

// Random settings, and two versions that are a few edits away. They may share some of those.
fn random_versions(edit rng: Rng) -> Versions<Router> {
  (empty, spread) = match rng.below(4) {
    0 => (generate.router(edit rng), 3)
    1 => (sample_routers.layered(has_one_bgp: false), 2)
    2 => (sample_routers.nesting(), 3)
    else => (sample_routers.listing(), 3 + rng.below(20))
  }

  base = generate.filled(edit rng, empty, tries: 25, spread)
  var router = copy base
  for _ in 0..rng.below(4) { generate.edit_once(edit rng, edit router, spread) }

  var mine = if rng.chance(0.3) { copy router } else { copy base }
  for _ in 0..rng.below(20) {
    generate.edit_once(edit rng, edit router, spread)
    generate.edit_once(edit rng, edit mine, spread)
  }

  Versions { base, router, mine }
}

// The same lines, with other headers for the sections that can be replaced.
fn reheaded(edit rng: Rng, device: Router) -> Router {
  var changed = copy device
  generate.change_headers(edit rng, edit changed, spread: 3)
  changed
}

// Writes the settings in a random order, with random indentation and comments.
fn laid_out(edit rng: Rng, device: Router) -> Layout {
  Layout.parse(
    generate.document(edit rng, device.held),
    Rules.parse(generate.rule_file(device.rules)),
  )
}

// Reads the text as the plain router would, after each conflict is settled for one side.
fn settled(text: Str, side: Side, device: Router) -> List<Setting> {
  var kept = List<Str>(), within: Side? = none
  for line in text.lines() {
    match line {
      "<<<<<<< router" => within = :router
      "=======" => within = :mine
      ">>>>>>> mine" => within = none
      else => if within is none or within == side { kept.push(line) }
    }
  }

  read_settings(outline.parse(kept.join("\n")), [], device)
}

fn read_settings(nodes: [Node], path: [Text], device: Router) -> List<Setting> {
  nodes.flat_map(node => {
    setting = device.read(path, single_spaced(node.text)) else panic("{node.text} is out of place")
    [setting] + read_settings(node.children, setting.inner_path(), device)
  })
}

fn single_spaced(line: Str) -> Text { line.words().list().join(" ") }

fn disputes_in(text: Str) -> List<Dispute> {
  text.split_text("<<<<<<< router\n").list()[1..].map(rest => {
    (router, mine) = rest.cut_text(">>>>>>> mine").0.cut_text("=======\n")
    Dispute {
      router: setting_lines(router),
      mine: setting_lines(mine else panic("it has no divider")),
    }
  })
}

fn setting_lines(text: Str) -> List<Text> {
  text.lines().map(single_spaced).filter(line => line != "" and line != "! note").sorted()
}

fn in_order(disputes: [Dispute]) -> List<Dispute> { disputes.sorted_by(dispute => "{dispute}") }

test "random versions merge as in a plain model, whichever of them is the router's" (seed: u64) {
  var rng = random.new(seed)
  held = random_versions(edit rng)
  check_merge(edit rng, held)
  check_merge(edit rng, Versions { ..held, base: reheaded(edit rng, held.base) })
}

fn check_merge(edit rng: Rng, held: Versions<Router>) {
  base = laid_out(edit rng, held.base)
  (router, mine) = (laid_out(edit rng, held.router), laid_out(edit rng, held.mine))
  (text, exchanged) = (merged_text(base, router, mine), merged_text(base, mine, router))
  for (side, other) in [(Side.router, Side.mine), (Side.mine, Side.router)] {
    var plain = Merge { keeps_mine: side is :mine }
    plain.section([], held.base.held, held.router.held, held.mine.held)
    expect state(settled(text, side, held.base)) == state(plain.held)
    expect in_order(disputes_in(text)) == in_order(plain.disputes)
    expect state(settled(exchanged, other, held.base)) == state(plain.held)
  }

  turned = disputes_in(exchanged).map(one => Dispute { router: one.mine, mine: one.router })
  expect in_order(turned) == in_order(disputes_in(text))
}

test "if only one side changed any setting, the result has that side's" (seed: u64) {
  var rng = random.new(seed)
  held = random_versions(edit rng)
  (base, retyped) = (laid_out(edit rng, held.base), laid_out(edit rng, held.base))
  changed = laid_out(edit rng, held.mine)
  text = merged_text(base, retyped, changed)
  expect disputes_in(text).is_empty()
  expect state(settled(text, :router, held.base)) == held.mine.settings()

  // There's nothing to carry, or the router already has it all.
  if changed.text != base.text {
    expect merged_text(base, changed, retyped) == changed.text
    expect merged_text(base, changed, laid_out(edit rng, held.mine)) == changed.text
  }
}

// This knows nothing of stretches, or of what conflicts.
test "no change of a side is lost unless a conflict is settled against it" (seed: u64) {
  var rng = random.new(seed)
  held = random_versions(edit rng)
  base = laid_out(edit rng, held.base)
  text = merged_text(base, laid_out(edit rng, held.router), laid_out(edit rng, held.mine))
  for (side, own) in [(Side.router, held.router.held), (Side.mine, held.mine.held)] {
    merged = settled(text, side, held.base)
    for line in held.base.held + own {
      copies = own.count(other => other == line)
      if copies != held.base.held.count(other => other == line) {
        expect merged.count(other => other == line) == copies
      }
    }
  }
}

// Unlike the plain model, this doesn't look for what a section replaces. It makes the same edits
// with and without a change of headers.
test "if both sides replace sections alike, they merge as if those had stayed" (seed: u64) {
  var rng = random.new(seed)
  base = generate.filled(edit rng, sample_routers.nesting(), tries: 40, spread: 3)
  renamed = reheaded(edit rng, base)
  sides = List.filled_by(2, _ => {
    var side = copy renamed
    for _ in 0..20 {
      var edited = copy side
      generate.edit_once(edit rng, edit edited, spread: 3)
      if replaceable_headers(edited) == replaceable_headers(side) { side = edited }
    }

    laid_out(edit rng, side)
  })

  text = merged_text(laid_out(edit rng, base), sides[0], sides[1])
  expected = merged_text(laid_out(edit rng, renamed), sides[0], sides[1])
  for side in Side.all {
    expect state(settled(text, side, base)) == state(settled(expected, side, base))
  }
}

fn replaceable_headers(device: Router) -> List<Setting> {
  device.held.filter(line => line.rule.kind is :section and line.rule.key_size is not none)
}

test "a section that both sides replace alike is merged even if its new header has other rules" {
  dialect = Rules.parse("""
    section bgp = <as>
      accumulate peer <address>
    section bgp = <as> ranked
      ordered peer <address>
    section bgp = <as> single
      replace peer = <address>
    """)

  base = "bgp 1/ peer a/ peer b"
  expect carried_under(dialect, base, "bgp 1 ranked/ peer a/ peer b", "bgp 1 ranked/ peer b")
    == "bgp 1 ranked/ peer b"
  expect carried_under(dialect, base, "bgp 1 single/ peer a", "bgp 1 single/ peer b")
    == "bgp 1 single/</ peer a/=/ peer b/>"
}

test "an old comment isn't brought again in a section that both sides replace alike" {
  (base, router) = ("bgp 1/ ! old/ group A", "bgp 2/ ! old/ group A")
  expect carried(base, router, "bgp 2/ ! old/ ! new/ group B/ group A")
    == "bgp 2/ ! new/ group B/ ! old/ group A"
  expect carried(base, "{base}/", router) == "{router}/"
}
