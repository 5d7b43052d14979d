import server/scenarios
import ./account { joined, signed_in }
import ./cast { id_of, is_regular, regular }
import ./main { play }
import ./people { invited }

with scenarios

test "everyone starts as a newcomer, unless they're a moderator" {
  play(() => {
    expect not is_regular(joined("ann")) and not is_regular(invited("bo").0)
    expect is_regular(signed_in("admin")) and is_regular(invited("cy", :moderator).0)
  })
}

test "only a moderator can name a regular" {
  play(() => {
    (ann, nia) = (regular("ann"), joined("nia"))
    expect is_regular(ann)
    for member in [copy ann, copy nia] {
      expect member.send(Server.people.name_regular(id_of(nia))) fails e and e.kind is :forbidden
    }
  })
}

test "nobody can take a name that's in use, but a withdrawn invitation frees its name" {
  play(() => {
    admin = signed_in("admin")
    admin.send(Server.people.invite("Ann", "typo@example.com", :member))
    again = Server.people.invite("ANN ", "ann@example.com", :member)
    expect admin.send(again) fails e and e.message == "Someone here already has that name."
    admin.send(Server.people.withdraw(admin.send(Server.people.list())[1].id))
    admin.send(again)
  })
}
