# Every scenario here fails on purpose, to show what the reports look like.

service Mail {
  send(to, message)
}

service Accounts {
  save(account)
}

fn sign_up(email) {
  let account = {email: email, plan: "trial", roles: ["reader"]}
  Mail.send(email, {subject: "Welcome", days_left: 14})
  Accounts.save(account)
  return account
}

scenario "signing up" {
  allow Accounts.save(any)

  scenario "makes a free account" {
    allow Mail.send(any, any)
    check sign_up("ann@example.com")
      == {email: "ann@example.com", plan: "free", roles: ["owner", "reader"]}
  }

  scenario "sends a welcome" {
    expect Mail.send("ann@example.com", {subject: "Welcome", days_left: 30})
    sign_up("ann@example.com")
  }

  scenario "saves before it sends" {
    in order {
      expect Accounts.save(any)
      expect Mail.send(any, any)
    }
    sign_up("ann@example.com")
  }

  scenario "tells the sales team" {
    allow Mail.send(any, any)
    expect Mail.send("sales@example.com", any)
    sign_up("ann@example.com")
  }
}
