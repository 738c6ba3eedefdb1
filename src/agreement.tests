// Compares each table that the command prints for a drawn file with the model's.
import csv
import server/scenarios
import ./command { printed, rows_of, with_tool }
import ./deals { Company, amount }
import ./model { Group, Layout, Scale, ShortWindow }

test "each customer's changes match a simple model" (company: Company) with scenarios {
  var expected = "customer,month,movement,opening,change,closing\n"
  for change in model.expected_changes(company) {
    if change.movement == "" or change.month < company.from() { continue }
    amounts = [change.before, change.now - change.before, change.now].map(amount).join(",")
    expected += "{change.customer.name},{change.month},{change.movement},{amounts}\n"
  }

  with_tool(() => {
    expect csv.rows(printed(company, "--csv customers"), ',') == csv.rows(expected, ',')
  })
}

test "the exported movements and retention match the model" (company: Company, layout: Layout)
    with scenarios {
  var retention = "group,month,months_since,revenue,customers\n"
  for group in model.expected_groups(company) {
    for age, month in group.first.through(company.to()) {
      retention += "{group.first},{month},{age},{amount(group.revenue[age])},{group.customers[age]}\n"
    }
  }

  with_tool(() => {
    movements = rows_of(printed(company, "{layout.options()} --csv movements"))
    expect movements.map(row => copy row[..9]) == model.expected_movements(company, layout)
    expect printed(company, "{layout.options()} --csv retention") == retention
  })
}

test "the exported rates match the model" (company: Company, layout: Layout, window: ShortWindow)
    with scenarios {
  with_tool(() => {
    rates = rows_of(printed(company, "{layout.options()} --window {window} --csv rates"))
    expect rates.map(row => copy row[..13]) == model.expected_rates(company, layout, window)
  })
}

test "rounded exports match the model" (
  company: Company,
  layout: Layout,
  window: ShortWindow,
  scale: Scale,
) with scenarios {
  options = "{layout.options()} --window {window} --round {scale.name}"
  with_tool(() => {
    movements = rows_of(printed(company, "{options} --csv movements"))
    expect movements.map(row => copy row[..9])
      == model.expected_movements(company, layout).map(row => scale.rounded(row, 1, 7))
    for i in 1..movements.size { expect movements[i][1] == movements[i - 1][7] }

    rates = rows_of(printed(company, "{options} --csv rates"))
    expect rates.map(row => copy row[..13])
      == model.expected_rates(company, layout, window).map(row => scale.rounded(row, 1, 6))
    for sheet in ["customers", "retention"] {
      expect printed(company, "{options} --csv {sheet}") == printed(company, "--csv {sheet}")
    }
  })
}

// Returns the words of a retention table's row. A month after the report's last has none.
fn retention_row(group: Group, amounts: [Int], start: Str) -> Text {
  var words: List<Text> = ["{group.first}", start]
  shares = amounts.map(now => "{now.mul_div(100, amounts[0], :half_up) else 0}%")
  for age, share in shares {
    if age is 1..=12 | 24 | 36 { words.push(share) }
  }

  words.push(shares[shares.size - 1])
  words.join(" ")
}

// Compares the words of each row of the printed report's tables.
fn check_report(company: Company, layout: Layout, window: Int, scale: Scale?) {
  var options = "{layout.options()} --window {window}"
  var movements = model.expected_movements(company, layout)
  var rates = model.expected_rates(company, layout, window).filter(row => row[1] != "0.00")
  groups = model.expected_groups(company)
  if scale is some(unit) {
    options += " --round {unit.name}"
    movements = movements.map(row => unit.rounded(row, 1, 7))
    rates = rates.map(row => unit.rounded(row, 1, 6))
  }

  expected = movements.map(row => row.join(" "))
    + rates.map(row => "{row[0]} {row[1]} {row[9]}% {row[10]}% {row[11]}% {row[7]} {row[12]}%")
    + groups.map(group => retention_row(group, group.revenue, shown(group.revenue[0], scale)))
    + groups.map(group => retention_row(group, group.customers, "{group.customers[0]}"))
  rows = printed(company, options).replace(",", "").lines().filter(line => line.starts_with("20"))
  expect rows.map(row => row.words().list().join(" ")) == expected
}

fn shown(exact: Int, scale: Scale?) -> Text {
  if scale is some(unit) { "{unit.nearest(exact)}" } else { amount(exact) }
}

test "the report's tables match the model" (company: Company, layout: Layout, window: ShortWindow)
    with scenarios {
  with_tool(() => check_report(company, layout, window, none))
}

test "the rounded report's tables match the model" (
  company: Company,
  layout: Layout,
  window: ShortWindow,
  scale: Scale,
) with scenarios {
  with_tool(() => check_report(company, layout, window, scale))
}
