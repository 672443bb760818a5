import ./samples

fn edits_between(before: Str, after: Str) -> List<Text> {
  (was, now) = (samples.parsed(before), samples.parsed(after))
  var lists = Positions.new()
  between(was, now, edit lists).map(found => {
    place = found.piece.inner_path().map(line => line.text).join("/")
    "{found.action.name} {place}"
  })
}

test "order, spacing and comments make no difference" {
  before = "ntp server a\nntp server b\ninterface x\n mtu 1\n shutdown"
  after = "interface  x\n    shutdown\n    mtu 1\n! note\nntp server b\n\nntp server a"
  expect edits_between(before, after).is_empty()
}

test "a value is replaced, and a member is added before the old one goes" {
  expect edits_between("hostname a\nntp server a", "hostname b\nntp server b")
    == ["replace hostname b", "add ntp server b", "remove ntp server a"]
}

test "a section that's kept is looked into, and any other is one edit" {
  before = "vlan 1\n name a\nbgp 1\n neighbor n\n  remote-as 2"
  expect edits_between(before, "vlan 2\n name a\nbgp 1\n neighbor n")
    == ["add vlan 2", "remove bgp 1/neighbor n/remote-as 2", "remove vlan 1"]
}

test "moving an ordered line leaves the others alone" {
  before = "acl A\n remark a\n remark b\n remark c"
  expect edits_between(before, "acl A\n remark c\n remark a\n remark b")
    == ["add acl A/remark c", "remove acl A/remark c"]
}

test "ordered lines with different keys can pass each other" {
  (first, second) = ("prefix-list A permit a\n", "prefix-list B permit b\n")
  expect edits_between(first + second, second + first).is_empty()
}
