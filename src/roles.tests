// Roles decide who may settle a dispute, so these follow a role as it's given and taken away.
import tasks
import server/scenarios { anonymous, checkpoint }
import ../share/game { played }
import ./account { mailed_code, signed_in }
import ./cafe { ann_and_bo }
import ./desk
import ./games
import ./history
import ./main { play }
import ./matches
import ./people { id_of, invited }
import ./reset
import ./rulings

with scenarios

test "someone settles disputes and reads them only while they're an owner" {
  lower = each(Role.regular, Role.staff)
  play(() => {
    (board, owner, (cy, cy_id)) = (ann_and_bo(), signed_in("owner"), invited("Cy", lower))
    for role in [lower, :owner, lower] {
      owner.send(Server.people.set_role(cy_id, role))
      board.quarrel(played("", :white), reason: "I won.")
      is_owner = role is :owner
      expect cy.send(Server.history.of_match(board.id)).is_empty() != is_owner
      expect (cy.send(Server.matches.one(board.id)).waiting[0].reason is none) != is_owner

      status = if is_owner { 200 } else { 403 }
      expect cy.post_call(Server.desk.unsettled()).status() == status
      expect cy.post_call(Server.games.confirm(board.seen(), board.first())).status() == status
      expect cy.post_call(Server.rulings.take_back(board.seen(), "Why")).status() == status
      if not is_owner { board.withdraw(board.white, board.first()) }
    }
  })
}

test "only an owner sets a role, and never their own" {
  (callers_role, wanted) = (each(Role.all), each(Role.all))
  play(() => {
    ((ann, ann_id), (_, bo_id)) = (invited("ann", callers_role), invited("bo", :regular))
    is_owner = callers_role is :owner
    expect ann.post_call(Server.people.set_role(ann_id, wanted)).status() == 403
    expect ann.post_call(Server.people.set_role(bo_id, wanted)).status()
      == if is_owner { 200 } else { 403 }
    expect signed_in("owner").send(Server.people.list()).map(it => it.role)
      == [:owner, callers_role, if is_owner { wanted } else { :regular }]
  })
}

test "when two owners demote or disable each other at once, one is left" {
  is_disabling = each(true, false)
  play(() => {
    ((ann, ann_id), first) = (invited("ann", :owner), signed_in("owner"))
    (owners, targets) = ([copy ann, copy first], [id_of(ann, "owner"), ann_id])
    simulate(only: [], () => {
      replies = tasks.map_index(2, i => if is_disabling {
        owners[i].post_call(Server.people.set_disabled(targets[i], true))
      } else {
        owners[i].post_call(Server.people.set_role(targets[i], :regular))
      })

      expect replies.count(reply => reply.status() == 200) == 1
      winner = owners[if replies[0].status() == 200 { 0 } else { 1 }]
      expect winner.send(Server.people.list()).count(it => it.role is :owner and not it.is_disabled)
        == 1
    })
  })
}

// ## Invitations

test "withdrawing an invitation ends its link, and frees its name and address" {
  play(() => {
    (owner, since) = (signed_in("owner"), checkpoint())
    cy_id = owner.send(Server.people.invite("Cy", "cy@example.com", :owner))
    code = mailed_code("Cy", since)
    owner.send(Server.people.withdraw(cy_id))
    expect anonymous().send(Server.reset.set_password(code, "a-password")) fails _
    expect not invited("Cy").0.send(Server.account.is_staff())
  })
}

test "someone who has accepted can't be withdrawn, or given a role by another invitation" {
  play(() => {
    (owner, (cy, cy_id)) = (signed_in("owner"), invited("Cy"))
    expect owner.post_call(Server.people.withdraw(cy_id)).status() == 409
    expect owner.post_call(Server.people.invite("Di", "cy@example.com", :owner)).status() == 409
    expect cy.send(Server.account.my_name()) == "Cy" and not cy.send(Server.account.is_staff())
  })
}

test "staff invite and withdraw regulars, but can't touch an owner's invitation" {
  play(() => {
    (owner, (clerk, _)) = (signed_in("owner"), invited("Clerk", :staff))
    _ = clerk.send(Server.people.invite("Di", "di@example.com", :regular))
    clerk.send(Server.people.withdraw(id_of(clerk, "Di")))

    _ = owner.send(Server.people.invite("Cy", "cy@example.com", :owner))
    again = Server.people.invite("Cy", "cy@example.com", :regular)
    expect clerk.post_call(again).status() == 403
    expect clerk.post_call(Server.people.withdraw(id_of(clerk, "Cy"))).status() == 403
    expect owner.send(Server.people.list()).map(it => it.role) == [:owner, :staff, :owner]

    // An owner's second invitation replaces the role of the first.
    _ = owner.send(again)
    expect owner.send(Server.people.list()).map(it => it.role) == [:owner, :staff, :regular]
  })
}

test "an owner who has been disabled can't come back by an invitation, and lock out the other" {
  play(() => {
    (owner, (ann, ann_id), since) = (signed_in("owner"), invited("Ann", :owner), checkpoint())
    _ = ann.send(Server.people.invite("Cy", "cy@example.com", :owner))
    owner.send(Server.people.set_disabled(ann_id, true))
    anonymous().send(Server.reset.set_password(mailed_code("Cy", since), "a-password"))
    locking_out = Server.people.set_disabled(id_of(owner, "owner"), true)
    expect signed_in("Cy").send(locking_out) fails e and e.kind is :forbidden
  })
}

type Grant = in_invitation | by_inviting_again | by_promoting_the_invited
type Removal = made_regular | made_staff | disabled

test "no role that an owner gave is still waiting to be taken up once they're removed" {
  (role, grant, removal) = (each(Role.staff, Role.owner), each(Grant.all), each(Removal.all))
  play(() => {
    (owner, (ann, ann_id)) = (signed_in("owner"), invited("Ann", :owner))
    inviting = Server.people.invite("Cy", "cy@example.com", role)
    if grant is not :in_invitation {
      _ = owner.send(Server.people.invite("Cy", "cy@example.com", :regular))
    }

    if grant is :by_promoting_the_invited {
      ann.send(Server.people.set_role(id_of(ann, "Cy"), role))
    } else {
      _ = ann.send(inviting)
    }

    match removal {
      :made_regular => owner.send(Server.people.set_role(ann_id, :regular))
      :made_staff => owner.send(Server.people.set_role(ann_id, :staff))
      :disabled => owner.send(Server.people.set_disabled(ann_id, true))
    }

    waiting = owner.send(Server.people.list()).filter(it => it.is_invited)
    expect waiting.map(it => it.role) == [:regular]
  })
}

test "an invitation keeps its role while no owner is removed, and so does whoever has accepted" {
  play(() => {
    (owner, (_, ann_id), (_, bo_id)) =
      (signed_in("owner"), invited("Ann", :owner), invited("Bo", :staff))
    _ = owner.send(Server.people.invite("Cy", "cy@example.com", :owner))
    di_id = owner.send(Server.people.invite("Di", "di@example.com", :owner))
    owner.send(Server.people.set_role(di_id, :staff))
    owner.send(Server.people.set_role(ann_id, :owner))
    for is_disabled in [true, false] { owner.send(Server.people.set_disabled(bo_id, is_disabled)) }
    expect owner.send(Server.people.list()).map(it => it.role)
      == [:owner, :owner, :staff, :owner, :staff]

    owner.send(Server.people.set_role(ann_id, :staff))
    expect owner.send(Server.people.list()).filter(it => not it.is_invited).map(it => it.role)
      == [:owner, :staff, :staff]
  })
}
