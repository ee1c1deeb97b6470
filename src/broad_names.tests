// Studies in which one broad name fits several groups best. Everyone is dealt every card.
import server/scenarios
import ./fixtures { Plan, closed_after, regrouped, researcher, saved_headings }
import ./main { play }

with scenarios

const tax_and_benefits = """
  Pay income tax
  Pay property tax
  Get a tax refund
  Claim child benefit
  Get help with rent
  """

const one_money_pile: Plan = [("Money", [0, 1, 2, 3, 4])]
const only_money: List<Text> = List.filled(5, Text("Money"))
const money_and_benefits: List<Text> = ["Money", "Money", "Money", "Benefits", "Benefits"]

fn split_as(tax: Str, benefits: Str) -> Plan { [(tax, [0, 1, 2]), (benefits, [3, 4])] }

test "topics that are 38% alike close as two sections, though one name fits both best" {
  play(() => {
    rita = researcher()
    id = closed_after(
      rita,
      tax_and_benefits,
      List.filled(3, one_money_pile) + [
        split_as("Tax", "Benefits"),
        split_as("Taxes", "Support"),
        split_as("My taxes", "Welfare"),
        split_as("Taxation", "Help"),
        split_as("Revenue", "Relief"),
      ],
    )
    expect saved_headings(rita, id) == money_and_benefits
    expect regrouped(rita, id, 35) == only_money
  })
}

test "topics that are 60% alike are parted by regrouping above that" {
  play(() => {
    rita = researcher()
    id = closed_after(
      rita,
      tax_and_benefits,
      List.filled(6, one_money_pile) + [
        split_as("Tax", "Benefits"),
        split_as("Tax", "Benefits"),
        split_as("Taxes", "Support"),
        split_as("Revenue", "Welfare"),
      ],
    )
    expect saved_headings(rita, id) == only_money
    expect regrouped(rita, id, 60) == only_money
    expect regrouped(rita, id, 65) == money_and_benefits
    expect regrouped(rita, id, 100) == money_and_benefits
  })
}

test "of three topics, only the one that a broad name fits best keeps it" {
  heap: Plan = [("Services", [0, 1, 2, 3, 4, 5, 6])]
  careful: Plan = [("Tax", [0, 1, 2]), ("Benefits", [3, 4]), ("Cars", [5, 6])]
  play(() => {
    rita = researcher()
    lines = "{tax_and_benefits}\nRenew a license\nPay for parking"
    id = closed_after(rita, lines, List.filled(8, heap) + [careful])
    expect regrouped(rita, id, 90)
      == ["Services", "Services", "Services", "Benefits", "Benefits", "Cars", "Cars"]
  })
}

test "a card that's left alone stays in the section that has its best name" {
  heap: Plan = [("Cars", [0, 1, 2, 3])]
  careful: Plan = [("Cars", [0, 1, 2]), ("Fines", [3])]
  play(() => {
    rita = researcher()
    id = closed_after(rita, "A\nB\nC\nD", List.filled(5, heap) + [careful])
    expect regrouped(rita, id, 90) == List.filled(4, Text("Cars"))
  })
}

test "two groups share a section if no name is left to tell them apart" {
  most: Plan = [("Money", [0, 1, 2, 3]), ("Home", [4, 5])]
  one: Plan = [("Money", [0, 1]), ("Home", [2, 3, 4, 5])]
  play(() => {
    rita = researcher()
    id = closed_after(rita, "A\nB\nC\nD\nE\nF", List.filled(6, most) + [one])
    expect regrouped(rita, id, 90) == ["Money", "Money", "Money", "Money", "Home", "Home"]
  })
}
