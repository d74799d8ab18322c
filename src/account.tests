// Scenes get their users from `joined`, `signed_in` and `join_by_form`, and from people.tests.
import test_tabs { BrowserTab, open_tab }
import unicode
import server/scenarios {
  Checkpoint, Reply, TestClient, anonymous, as_user, becomes_true, checkpoint, last_as_reply,
}
import ./cafe { ann_and_bo }
import ./main { play }
import ./people { invited }

// `Server.FILE.NAME(…)` makes the call that the page would. A client's `send` sends it and returns
// the result, or fails as it would on the page. `post_call` returns the whole reply.
pub fn joined(name: Str) -> TestClient {
  if not anyone_may_join { return invited(name).0 }
  since = checkpoint()
  _ = post_join(name, none)
  as_user(name).with_login(post_join(name, mailed_code(name, since)))
}

fn post_join(name: Str, code: Text?) -> Reply {
  anonymous().post_call(Server.account.join(name, "{name}@example.com", "a-password", code))
}

// Returns the code in the newest mail to them, which starts with that or with a link that ends in
// it.
pub fn mailed_code(name: Str, since: Checkpoint) -> Text {
  to_them: Text = "MAIL {name.lower_ascii()}@example.com"
  expect becomes_true(20s, () => not since.outgoing_calls(to_them).is_empty())
  line = copy last_as_reply(since.outgoing_calls(to_them)).body.lines()[0]
  Text(line.cut('#').1 else line)
}

// The settings in `play` add an owner, who is `signed_in("owner")`.
pub fn signed_in(name: Str) -> TestClient {
  signing_in = Server.account.sign_in("{name}@example.com", "a-password")
  as_user(name).with_login(anonymous().post_call(signing_in))
}

pub fn join_by_form(tab: BrowserTab, name: Str) {
  if not anyone_may_join {
    _ = invited(name)
    return sign_in_by_form(tab, name, "a-password")
  }

  tab.click("Create an account")
  tab.type("Email", "{name}@example.com")
  tab.type("Name", name)
  tab.type("Password", "a-password")
  since = checkpoint()
  tab.click("Join")
  tab.type("Code", mailed_code(name, since))
  tab.click("Join")
}

pub fn sign_in_by_form(tab: BrowserTab, name: Str, password: Str) {
  tab.type("Email", "{name}@example.com")
  tab.type("Password", password)
  tab.click("Sign in")
}

test "signing in takes the right password, which its owner can change" with scenarios, test_tabs {
  play(() => {
    (_, tab) = (joined("ann"), open_tab("/"))
    sign_in_by_form(tab, "ann", "a-wrong-one")
    expect tab.is_visible("Those details don't match an account.")
    sign_in_by_form(tab, "ann", "a-password")
    tab.visit("/account")
    tab.type("Current password", "a-password")
    tab.type("New password", "another-password")
    tab.click("Change password")
    expect tab.is_visible("Your password has been changed.")
  })
}

test "nobody joins without the code that was mailed to their address" with scenarios {
  play(() => {
    since = checkpoint()
    _ = post_join("ann", none)
    code = if anyone_may_join { mailed_code("ann", since) } else { "" }
    refusal = if anyone_may_join { "That code is wrong" } else { "You need an invitation" }
    expect post_join("bo", code).contains(refusal)
    expect anonymous().send(Server.account.sign_in("bo@example.com", "a-password")) fails _
  })
}

test "nobody joins, is invited or is renamed with a name that's taken" with scenarios, test_tabs {
  play(() => {
    taken = "Someone here has that name already. Try adding an initial."
    (_, tab) = (joined("Ann"), joined("Bo").open_tab("/account"))
    tab.type("Your name", " ANN")
    tab.click("Change name")
    expect tab.is_visible(taken)
    tab.type("Your name", "BO")
    tab.click("Change name")
    expect signed_in("Bo").send(Server.account.my_name()) == "BO"

    inviting = Server.people.invite("ann", "other@example.com", :regular)
    expect signed_in("owner").send(inviting) fails e and e.message == taken

    // The mailed code still works once they've chosen another name.
    since = checkpoint()
    _ = post_join("cy", none)
    code = mailed_code("cy", since)
    expect anonymous()
        .send(Server.account.join("ann", "cy@example.com", "a-password", code)) fails e
      and e.message == taken
    expect post_join("cy", code).status() == 200
  })
}

test "a visitor joins from a match's address, and then sees the match" with scenarios, test_tabs {
  play(() => {
    tab = open_tab(ann_and_bo().address())
    expect tab.is_visible("Pull up a chair") and not tab.received_text().contains("Ann")
    join_by_form(tab, "Cy")
    expect tab.is_visible("Ann v Bo") and not tab.is_visible("Enter the game")
    tab.click("Your account")
    tab.click("Sign out")
    expect tab.is_visible("Pull up a chair")
  })
}

test "spaces don't make a name new" with scenarios {
  play(() => {
    (tom, bo) = (joined("Tom"), joined("Bo"))
    _ = tom.send(Server.account.rename(Edit.of("Tom", "Old Tom")))
    expect bo.send(Server.account.rename(Edit.of("Bo", "Old   Tom"))) fails e
      and e.message.contains("has that name already")
  })
}

test "nobody can pass for Ann by adding a character that doesn't show" with scenarios {
  play(() => {
    (_, bo) = (joined("Ann"), joined("Bo"))
    expect bo.send(Server.account.rename(Edit.of("Bo", "Ann\u{200b}"))) fails e
      and e.message.contains("has that name already")
  })
}

test "someone who joins with an illegible name is told so" with scenarios {
  play(() => {
    joining = Server.account.join("\u{3164}", "cy@example.com", "a-password", none)
    expect anonymous().send(joining) fails e and e.message.contains("hidden characters")
  })
}

// ## Names that look alike

fn chars_where(is_wanted: fn(Char) -> Bool) -> List<Char> {
  var found = List<Char>()
  for code in 0..=0x10ffff {
    if Char.of(u32(code)) is some(c) and is_wanted(c) { found.push(c) }
  }

  found
}

fn is_free_beside_ann_lee(typed: Str) -> Bool {
  var db = State {}
  db.names.put("ann", "Ann Lee")
  name = UserName.of(typed) else return false
  set_name(edit db, "bo", name) catch _ { return false }
  true
}

test "no character that draws nothing makes a name new, or is a name by itself" {
  for c in chars_where(c => unicode.is_default_ignorable(c) or unicode.category(c) is :control) {
    for typed in ["{c}Ann Lee", "An{c}n Lee", "Ann {c} Lee", "Ann Lee{c}", "{c}", "{c} {c}"] {
      expect not is_free_beside_ann_lee(typed)
    }
  }
}

test "no kind of space makes a name new" {
  // The last is Braille's blank.
  for c in chars_where(c => c.is_space()) + ['\u{2800}'] {
    for typed in ["{c}Ann Lee", "Ann{c}Lee", "Ann {c}Lee", "Ann Lee{c}", "{c}"] {
      expect not is_free_beside_ann_lee(typed)
    }
  }
}

test "nor does another form of the same letter" {
  for c in chars_where(c => unicode.lower(unicode.nfkd("{c}")) == "a") {
    expect not is_free_beside_ann_lee("{c}nn Lee")
  }
}

// These would draw "Bo wins 12 points" as "Bo stniop 21 sniw", or "eeL nnA" as "Ann Lee".
test "a name can't turn the text that follows it around" {
  for c in chars_where(c => c is '\u{202a}'..='\u{202e}' | '\u{2066}'..='\u{2069}') {
    expect not is_free_beside_ann_lee("Bo{c}") and not is_free_beside_ann_lee("{c}eeL nnA")
  }
}

test "real names are accepted, including those that are spelled with a hidden character" {
  (persian, cook) = ("علی\u{200c}رضا", "Di 👩\u{200d}🍳")
  expect is_free_beside_ann_lee(each("Ann Lée", "AnnLee", "李\u{3000}明", "דוד", persian, cook))
}
