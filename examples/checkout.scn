# How checkout should behave, written before it's built.

service Stock {
  reserve(sku, quantity)
  release(sku, quantity)
}

service Bank {
  charge(card, cents)
}

service Mail {
  send(to, message)
}

fn shipping(cents) {
  if cents >= 5000 { return 0 }
  return 499
}

fn total(cart) {
  let cents = 0
  for item in cart { cents += item.price * item.quantity }
  return cents + shipping(cents)
}

# A timeout is tried again, up to three attempts in all.
fn charge(card, cents) {
  for attempt in [1, 2, 3] {
    try {
      return Bank.charge(card, cents)
    } catch problem {
      if problem != "timeout" or attempt == 3 { fail problem }
    }
  }
}

fn checkout(customer, cart) {
  if cart == [] { fail "the cart is empty" }
  for item in cart { Stock.reserve(item.sku, item.quantity) }
  try {
    let receipt = {payment: charge(customer.card, total(cart)), cents: total(cart)}
    Mail.send(customer.email, {subject: "Your receipt", cents: receipt.cents})
    return receipt
  } catch problem {
    for item in cart { Stock.release(item.sku, item.quantity) }
    fail problem
  }
}

scenario "shipping is free from $50" {
  examples {
    | price | cents |
    | 4999  | 5498  |
    | 5000  | 5000  |
  }
  check total([{price: price, quantity: 1}]) == cents
}

scenario "checkout" {
  let ann = {email: "ann@example.com", card: "visa"}

  scenario "of an empty cart calls nobody" {
    check checkout(ann, []) fails contains "empty"
  }

  scenario "of tea and a pot" {
    let cart = [
      {sku: "tea", price: 450, quantity: 2},
      {sku: "pot", price: 2000, quantity: 1},
    ]
    in order "sale" {
      any order {
        for item in cart { expect Stock.reserve(item.sku, item.quantity) }
      }
    }

    scenario "charges, and then sends a receipt" {
      in order "sale" {
        expect Bank.charge("visa", 3399) returns "pay-1"
        expect Mail.send(ann.email, {cents: 3399, ..})
      }
      check checkout(ann, cart) == {payment: "pay-1", cents: 3399}
    }

    scenario "gets past a timeout" {
      expect Bank.charge(any, > 0) fails "timeout" then returns "pay-2"
      allow Mail.send(any, any)
      check checkout(ann, cart) matches {payment: "pay-2", ..}
    }

    scenario "releases the stock if it can't charge" {
      examples {
        | problem    | attempts |
        | "declined" | 1        |
        | "timeout"  | 3        |
      }
      expect Bank.charge(any, any) times attempts fails problem
      expect Stock.release(any, any) at least 2
      expect Mail.send(any, any) never
      check checkout(ann, cart) fails problem
    }
  }
}
