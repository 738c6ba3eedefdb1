import random
import server/scenarios
import ./command { report_for, with_tool }
import ./deals { Cents, Company, Customer, Line, Offset, amount, date, file_lines }

test "fees and the order of the rows change nothing" (
  company: Company,
  fees: List<(Customer, Offset, Cents)>,
  seed: u64,
) with scenarios {
  var lines = file_lines(company.deals())
  for (customer, days, price) in fees {
    start = "{date(company.first_day() + days)}"
    lines.push(Line {
      kind: "fee",
      customer: customer.name,
      contract: "0",
      start,
      price: amount(price),
      seats: "2",
    })
  }

  var rng = random.new(seed)
  rng.shuffle(edit lines)
  with_tool(() => {
    expect report_for(company, lines) == report_for(company, file_lines(company.deals()))
  })
}
