import random
import server/scenarios
import ./book { read_accounts }
import ./command { run_on, table_of, with_tool }
import ./reading { refusal }
import ./samples { with_replaces, with_seats }

test "contracts are grouped by customer, whatever the name's case" {
  lines = [
    "subscription,Zeta,Z1,2026-01-01,,monthly,10,",
    "subscription,Émile,E1,2026-01-01,,monthly,10,",
    "subscription,Acme,A1,2026-01-01,,monthly,10,",
    "subscription,ÉMILE ,E2,2026-01-01,,monthly,10,",
  ]
  customers = read_accounts("{with_seats}{lines.join("\n")}", 30)
  expect "{customers.map(account => "{account.name} {account.holdings.size}").join(", ")}"
    == "Acme 1, Zeta 1, Émile 2"
}

test "a Turkish name in capitals is the same customer" with scenarios {
  rows = """
    subscription,İzmir,A1,2025-04-01,2026-03-31,monthly,50,,,
    subscription,izmir,A2,2026-04-01,,monthly,50,,,
    subscription,Yılmaz,B1,2025-04-01,2026-03-31,monthly,100,,,
    subscription,YILMAZ,B2,2026-04-01,,monthly,100,,,
    """
  with_tool(() => {
    expect run_on(rows) == table_of(:customers, [
      "İzmir,2025-04,new,0.00,50.00,50.00", "Yılmaz,2025-04,new,0.00,100.00,100.00",
    ])
  })
}

// Each letter is followed by all the ways to write it, with its accent in one character or in two.
table Letter  | spellings: Str {
  i           | "i I ı İ I\u{307} i\u{307}"
  i_acute     | "í Í I\u{301} ı\u{301} İ\u{301}"
  i_dot_below | "ị Ị ı\u{323} İ\u{323} i\u{307}\u{323}"
  s           | "s S"
  s_cedilla   | "ş Ş s\u{327}"
  z           | "z Z"
  z_dot       | "ż Ż Z\u{307}"
}

fn spelled(letters: [Letter], edit rng: random.Rng) -> Text {
  letters
    .map(letter => {
      spellings = letter.spellings.words().list()
      spellings[rng.below(spellings.size)]
    })
    .join("")
}

test "names are one customer's just when they have the same letters, wherever they're compared" (
  letters: [Letter; 3],
  seed: u64,
) {
  var rng = random.new(seed), others = letters
  others[rng.below(others.size)] = each(Letter.all)
  (name, other) = (spelled(letters, edit rng), spelled(others, edit rng))
  first = "subscription,{name},A1,2026-01-01,,monthly,10,"
  second = "subscription,{other},A2,2026-02-01,,monthly,10,"
  is_same = letters == others
  expect read_accounts("{with_replaces}{first}\n{second}", 30).size == if is_same { 1 } else { 2 }
  for row in ["{second}A1", "change,{other},A1,2026-02-01,,,5,"] {
    expect refusal([first, row], with_replaces)
      == if is_same { "accepted" } else { "3: contract \"A1\" belongs to \"{name}\"" }
  }
}
