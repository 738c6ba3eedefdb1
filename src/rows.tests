import server/scenarios
import ./command { run_on, table_of, with_tool }
import ./reading { refusal }
import ./samples { day, monthly, with_seats }

fn contract_in(row: Str) -> Contract { read_all("{with_seats}{row}").subscriptions[0].contract }

test "a subscription is read whatever its columns' order, case and padding" {
  text = "\u{feff}Price, Kind ,start,end,contract,customer,period,note\r\n"
    + ",,,,,,,\r\n"
    + " 49.9 ,Subscription,2026-01-01,2026-12-31,A1,\"Acme, Inc.\",Monthly,anything\r\n"
  contract = monthly("2026-01-01", "2026-12-31", 49.90)
  expect read_all(text).subscriptions
    == [Subscription { line: 3, id: "A1", customer: "Acme, Inc.", contract }]
}

test "the command reads a file as a spreadsheet may save it" with scenarios {
  header = "\u{feff}Price, Kind ,Start,Contract,Customer,Period,Note\r\n"
  rows = "1e3,Subscription,2026-01-01,A1,\"Acme, Inc.\",Monthly,\"two\r\nlines\"\r\n"
    + ",,,,,,\r\n"
    + "12.000,subscription,2026-01-01,B1,=1+1,1,\r\n"
  with_tool(() => {
    expect run_on(rows, "--to 2026-01 --csv customers", header: header) == table_of(:customers, [
      `"'=1+1","2026-01","new","0.00","12.00","12.00"`,
      `"Acme, Inc.",2026-01,new,0.00,1000.00,1000.00`,
    ])
  })
}

test "a subscription with no end runs forever" {
  expect contract_in("subscription,Acme,A1,2026-01-01,,monthly,10,3").term.last == forever
}

test "each billing period" {
  (period, value) = each(
    ("weekly", "780.00"),
    ("monthly", "180.00"),
    ("quarterly", "60.00"),
    ("semiannual", "30.00"),
    ("annual", "15.00"),
    ("yearly", "15.00"),
    ("18", "10.00"),
  )
  contract = contract_in("subscription,Acme,A1,2026-01-01,,{period},90,2")
  expect "{contract.value_on(day("2026-01-31"))}" == value
}

test "a fee leaves nothing behind" {
  expect read_all("{with_seats}fee,Acme,,2026-01-01,,,5000,") == Rows {}
}

test "a bad header is refused" {
  expect refusal([], "") == "1: the header has no kind column"
  expect refusal([], "customer,price\n") == "1: the header has no kind column"
  expect refusal([], "kind,seat\n").starts_with(`1: unknown column "seat": the columns are kind, `)
  expect refusal([], "kind,price,Price\n").starts_with("1: ")
}

test "a bad row is refused, with its line" {
  (row, message) = each(
    (",Acme,A1,2026-01-01,,monthly,10,", "kind is missing"),
    ("refund,Acme,A1,2026-01-01,,,10,", `kind is "refund", but has to be one of subscription, `),
    ("subscription,,A1,2026-01-01,,monthly,10,", "customer is missing"),
    ("subscription,Acme,,2026-01-01,,monthly,10,", "contract is missing"),
    ("subscription,Acme,A1,2026-02-29,,monthly,10,", `start is "2026-02-29", but has to be a date`),
    ("subscription,Acme,A1,2026-01-02,2026-01-01,monthly,10,", "end is before start"),
    ("subscription,Acme,A1,2026-01-01,,,10,", "period is missing"),
    ("subscription,Acme,A1,2026-01-01,,once,10,", `period is "once", but has to be weekly, `),
    ("subscription,Acme,A1,2026-01-01,,0,10,", `period is "0"`),
    ("subscription,Acme,A1,2026-01-01,,monthly,-1,", `price is "-1"`),
    ("subscription,Acme,A1,2026-01-01,,monthly,1.005,", `price is "1.005"`),
    (`subscription,Acme,A1,2026-01-01,,monthly,"1,200",`, `price is "1,200"`),
    ("subscription,Acme,A1,2026-01-01,,monthly,10,-1", `seats is "-1"`),
    ("subscription,Acme,A1,2026-01-01,,monthly,10,1.5", `seats is "1.5"`),
    ("fee,Acme,,2026-01-01,,monthly,10,", "period has to be blank in a fee row"),
    ("fee,Acme,,2026-01-01,,,,", "price is missing"),
    ("change,,A1,2026-01-01,,,,", "a change needs a price or seats"),
    ("change,,A1,2026-01-01,2026-02-01,,,5", "end has to be blank in a change row"),
    ("cancel,,A1,,,,,", "a cancellation needs a start or an end"),
    ("fee,Acme", ""),
  )
  expect refusal(["", row, ""]).starts_with("3: {message}")
}

test "an amount may have an exponent, but is never rounded" {
  expect read_price("1e3") == 1000
  expect read_price("1e-3") is none
  expect read_price("12.000") == 12
}

test "a discount is a percentage or an amount" {
  expect read_discount("12.5%") == :percent(12.5)
  expect read_discount("12.5") == :amount(12.5)
  expect read_discount(each("100.01%", "-1%", "-1", "%", "ten")) is none
}

test "a subscription's own discount lasts for its term" {
  text =
    "kind,customer,contract,start,period,price,discount\nsubscription,Acme,A1,2026-01-01,1,80,25%"
  expect read_all(text).subscriptions[0].contract.value_on(forever) == 60
}
