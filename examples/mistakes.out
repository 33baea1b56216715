FAIL  signing up > makes a free account
      check failed
        expected: {email: "ann@example.com", plan: "free", roles: ["owner", "reader"]}
             got: {email: "ann@example.com", plan: "trial", roles: ["reader"]}
        .plan: expected "free", got "trial"
        .roles[0]: missing, expected "owner"
        at examples/mistakes.scn:23: check sign_up("ann@example.com")
      rerun: scenario examples/mistakes.scn --line 21

FAIL  signing up > sends a welcome
      surprising call: Mail.send("ann@example.com", {subject: "Welcome", days_left: 14})
        closest expectation: Mail.send("ann@example.com", {subject: "Welcome", days_left: 30}) once (line 28)
          message.days_left: expected 30, got 14
        at examples/mistakes.scn:13, in sign_up: Mail.send(email, {subject: "Welcome", days_left: 14})
        at examples/mistakes.scn:29: sign_up("ann@example.com")
      outstanding when it stopped: Mail.send("ann@example.com", {subject: "Welcome", days_left: 30}) once (line 28), which got no calls
      rerun: scenario examples/mistakes.scn --line 27

FAIL  signing up > saves before it sends
      surprising call: Mail.send("ann@example.com", {subject: "Welcome", days_left: 14})
        closest expectation: Mail.send(any, any) once (line 35)
          too early: it has to wait for Accounts.save(any) once (line 34)
        at examples/mistakes.scn:13, in sign_up: Mail.send(email, {subject: "Welcome", days_left: 14})
        at examples/mistakes.scn:37: sign_up("ann@example.com")
      outstanding when it stopped: Accounts.save(any) once (line 34), which got no calls
      outstanding when it stopped: Mail.send(any, any) once (line 35), which got no calls
      rerun: scenario examples/mistakes.scn --line 32

FAIL  signing up > tells the sales team
      outstanding: Mail.send("sales@example.com", any) once (line 42), which got no calls
        closest call: Mail.send("ann@example.com", {subject: "Welcome", days_left: 14}) on line 13
          to: expected "sales@example.com", got "ann@example.com"
      calls so far:
        Mail.send("ann@example.com", {subject: "Welcome", days_left: 14}) satisfied line 41
        Accounts.save({email: "ann@example.com", plan: "trial", roles: ["reader"]}) satisfied line 19
      rerun: scenario examples/mistakes.scn --line 40

0 passed, 4 failed
