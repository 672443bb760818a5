! The rules for a made-up router. README.md explains how to write them.
replace hostname = <name>
accumulate ntp server <address>
accumulate route <prefix> via <address>
ordered name-server = <address>

! These lines define names. Each prefix list has an order of its own.
replace address +address = <prefix>
ordered prefix-list +prefix-list = permit|deny <prefix>

section vlan +vlan
  replace name = <name>

section acl +acl
  ordered remark <text>...
  ordered permit|deny <protocol> from @address <match>...
  ordered permit|deny <protocol> any <match>...

section policy +policy
  ordered accept|reject prefix-list @prefix-list
  ordered accept|reject all
  ordered call @policy

section interface <name>
  replace description = <text>...
  replace ip = <prefix>
  replace mtu = <bytes>
  replace filter in|out = @acl
  accumulate vlan @vlan
  accumulate shutdown

! There's only one BGP process, so a section with another AS number replaces it.
section bgp = <as-number>
  section group +group
    replace policy in|out = @policy
  section neighbor <address>
    replace remote-as = <as-number>
    replace group = @group
