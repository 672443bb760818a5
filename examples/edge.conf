hostname edge-1
ntp server 192.0.2.10
ntp server 192.0.2.11
name-server 192.0.2.53
name-server 198.51.100.53

address OFFICE 10.1.0.0/16
prefix-list OURS permit 203.0.113.0/24

vlan 10
  name staff
vlan 20
  name guests

acl OUTSIDE
  permit tcp from OFFICE port 22
  permit tcp any port 443
  deny ip any log

policy EXPORT
  accept prefix-list OURS
  reject all

! The link to our provider.
interface eth0
  description uplink
  ip 198.51.100.2/30
  filter in OUTSIDE

interface eth1
  mtu 9000
  vlan 10
  vlan 20

bgp 64500
  group TRANSIT
    policy out EXPORT
  neighbor 198.51.100.1
    remote-as 64501
    group TRANSIT
