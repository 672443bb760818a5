import ./samples

// A `/` parts the lines, and the markers are cut short.
fn carried(base: Str, router: Str, mine: Str) -> Text {
  [old_layout, theirs, ours] = [base, router, mine].map(
    lines => Layout.parse(lines.replace("/", "\n"), samples.dialect())
  ) else panic("there are three")

  merged_text(old_layout, theirs, ours)
    .replace("<<<<<<< router", "<")
    .replace("=======", "=")
    .replace(">>>>>>> mine", ">")
    .replace("\n", "/")
}

test "if the router's text hasn't changed, mine opens as it is" {
  base = "vlan 1/hostname a"
  expect carried(base, base, "! mine//hostname  b/vlan 1/") == "! mine//hostname  b/vlan 1/"
}

test "the text is the router's, and a replaced line keeps its place" {
  expect carried("vlan 1/hostname a", "! top/hostname  a//vlan  1 /! end/", "vlan 1/hostname b")
    == "! top/hostname b//vlan  1 /! end/"
}

test "an added line follows the nearest one above it that's still there, or goes first" {
  expect carried(
    "vlan 1/vlan 2/vlan 3",
    "vlan 3/vlan 1",
    "vlan 0/vlan 1/vlan 2/vlan 4/vlan 5/vlan 3",
  ) == "vlan 0/vlan 3/vlan 1/vlan 4/vlan 5"
  expect carried("hostname a", "vlan 1/hostname b", "hostname a/vlan 2")
    == "vlan 1/hostname b/vlan 2"
  expect carried("vlan 1", "", "vlan 1/vlan 2") == "vlan 2/"
}

test "an added line follows an ordered one that the router has moved" {
  (a, b) = ("name-server a", "name-server b")
  expect carried("{a}/{b}", "{b}/{a}", "{a}/vlan 1/{b}/vlan 2") == "{b}/vlan 2/{a}/vlan 1"
}

test "an added line goes only as far as its list's order allows" {
  (a, b) = ("name-server a", "name-server b")
  expect carried("{a}/vlan 1", "vlan 1/vlan 2/{a}", "{a}/vlan 1/{b}") == "vlan 1/vlan 2/{a}/{b}"
  expect carried("vlan 1/{b}", "vlan 2/{b}/vlan 1", "vlan 1/{a}/{b}") == "vlan 2/{a}/{b}/vlan 1"
  expect carried("vlan 1/vlan 2/{b}", "vlan 2/{b}/vlan 1", "vlan 1/{a}/vlan 2/vlan 3/{b}")
    == "vlan 2/vlan 3/{a}/{b}/vlan 1"
}

test "an added line goes below all that's in a section, and above the next one's comments" {
  expect carried("vlan 1/vlan 3", "vlan 1/ name a// ! in 1/! for 3/vlan 3", "vlan 1/vlan 2/vlan 3")
    == "vlan 1/ name a// ! in 1/vlan 2/! for 3/vlan 3"
}

test "a removed line leaves the comments above it, and a section takes those inside it" {
  expect carried("hostname a/vlan 1/ name a", "! a/hostname a/! b/vlan 1/ ! c/ name a/ ! d/! e", "")
    == "! a/! b/! e"
}

test "an added line is indented to suit the router's text" {
  expect carried("", "vlan 1/\tname a/bgp 1", "bgp 1/ neighbor a/  remote-as 2")
    == "vlan 1/\tname a/bgp 1/\tneighbor a/\t\tremote-as 2"
  expect carried("", "hostname a", "vlan 1/   name a") == "vlan 1/   name a/hostname a"
  expect carried("", "interface a/    mtu 1/  ip 1", "interface a/ shutdown/ ip 1/ description a")
    == "interface a/    shutdown/    mtu 1/  ip 1/  description a"
}

test "a conflict stands where its setting belongs" {
  base = "interface a/ ip 1/ mtu 1"
  mine = "interface a/\tip 1/\tmtu 3/\tshutdown"
  expect carried(base, "interface a/ ! why/ mtu 2/ ip 1", mine)
    == "interface a/ ! why/</ mtu 2/=/ mtu 3/>/ shutdown/ ip 1"
  expect carried(base, "interface a/ ip 1/ description a", mine)
    == "interface a/ ip 1/</=/ mtu 3/>/ shutdown/ description a"
  expect carried(base, "", mine) == "</=/interface a/\tip 1/\tmtu 3/\tshutdown/>/"
}

test "a conflict gathers its lines, with their comments, and leaves other settings outside" {
  (a, b, c) = ("name-server a", "name-server b", "name-server c")
  expect carried("", "  {a}/  vlan 1/! for b/{b}", c) == "</  {a}/! for b/  {b}/=/  {c}/>/  vlan 1"
  expect carried(a, "", "{b}/vlan 1/{c}/vlan 2") == "</=/{b}/{c}/>/vlan 1/vlan 2/"
}

test "an added line brings the new comments directly above it, and my others are dropped" {
  mine = "! a/hostname b/! b//! c/  ! d/vlan 1/ ! e/ name a/ ! f"
  expect carried("hostname a", "hostname a/bgp 1/\tgroup G", mine)
    == "hostname b/! c/! d/vlan 1/\t! e/\tname a/bgp 1/\tgroup G"
}

test "an old comment isn't brought, even if the router has dropped it" {
  (base, mine) = ("vlan 1/! old/vlan 3", "vlan 1/! old/! new/vlan 2/vlan 3")
  expect carried(base, "{base}/", mine) == "vlan 1/! new/vlan 2/! old/vlan 3/"
  expect carried(base, "vlan 1/vlan 3", mine) == "vlan 1/! new/vlan 2/vlan 3"
  expect carried("vlan 1/ ! old", "vlan 1", "vlan 1/ ! old/ name a") == "vlan 1/ name a"
}

test "a comment is new if it's another copy, or in another section" {
  expect carried("!/vlan 1", "!/vlan 1/", "!/vlan 1/!/vlan 2") == "!/vlan 1/!/vlan 2/"
  expect carried("vlan 1/ ! a/ name a", "vlan 1/ ! a/ name a/", "vlan 2/ ! a/ name a")
    == "vlan 2/ ! a/ name a/"
}

test "my side of a conflict brings its new comments" {
  expect carried("", "name-server a", "! b/name-server b")
    == "</name-server a/=/! b/name-server b/>"
}
