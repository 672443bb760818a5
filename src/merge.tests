import ./samples

// A `/` parts the lines.
fn entries_of(lines: Str) -> Entries { samples.parsed(lines.replace("/", "\n")).entries }

fn lines_of(entries: Entries) -> Text {
  var lines = List<Text>()
  for top in entries { top.walk(entry => lines.push(entry.line.text)) }
  lines.join("/")
}

fn sketch(items: [Item]) -> Text {
  shown = items.map(item => match item.outcome {
    :kept => lines_of(item.router)
    :carried => "+{lines_of(item.mine)}"
    :shared(_, inside) => "{item.router[0].line.text} [{sketch(inside)}]"
    :conflict => "<{lines_of(item.router)}={lines_of(item.mine)}>"
  })

  shown.join(", ")
}

fn merged(base: Str, router: Str, mine: Str) -> Text {
  sketch(section(Versions {
    base: entries_of(base),
    router: entries_of(router),
    mine: entries_of(mine),
  }))
}

test "a setting takes the state of the side that changed it" {
  expect merged("hostname a", "hostname b", "hostname a") == "hostname b"
  expect merged("hostname a", "hostname a", "hostname c") == "+hostname c"
  expect merged("hostname a/ntp server a", "hostname a", "ntp server a") == ""
  expect merged("", "ntp server b", "ntp server c") == "ntp server b, +ntp server c"
}

test "the same change is made once" {
  expect merged(each("", "hostname a"), "hostname b", "hostname  b") == "hostname b"
  expect merged("hostname a", "", "") == ""
}

test "different changes conflict" {
  expect merged(each("", "hostname a"), "hostname b", "hostname c") == "<hostname b=hostname c>"
  expect merged("hostname a", "", "hostname c") == "<=hostname c>"
  expect merged("hostname a", "hostname b", "") == "<hostname b=>"
}

test "a section that both have is merged inside, even if both added it" {
  expect merged(each("", "bgp 1"), "bgp 1/ neighbor a/  remote-as 2", "bgp 1/ neighbor a/ group G")
    == "bgp 1 [neighbor a [remote-as 2], +group G]"
}

test "removing a section conflicts with any change inside it" {
  base = "bgp 1/ neighbor a/  remote-as 2"
  changed = each("bgp 1/ neighbor a/  remote-as 3", "bgp 1/ neighbor a", "bgp 1")
  expect merged(base, changed, "") == "<{lines_of(entries_of(changed))}=>"
  expect merged(base, "", changed) == "<={lines_of(entries_of(changed))}>"
}

test "moving a section's lines changes it only if they're ordered" {
  expect merged("interface a/ mtu 1/ shutdown", "interface a/ shutdown/ ! b/ mtu 1", "") == ""
  expect merged("acl A/ remark a/ remark b", "acl A/ remark b/ remark a", "")
    == "<acl A/remark b/remark a=>"
}

test "each stretch of a list is a setting" {
  base = "acl A/ remark a/ remark b"
  expect merged(base, "acl A/ remark b", "{base}/ remark c") == "acl A [remark b, +remark c]"
  expect merged(base, "{base}/ remark d", "{base}/ remark c")
    == "acl A [remark a, remark b, <remark d=remark c>]"
}
