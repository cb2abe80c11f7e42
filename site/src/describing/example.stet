// A finished interview, for a first visit to look through.
import ./amounts { Amount, Scale, endless }
import ./feature { Feature }
import ./input { Stakes }
import ./part { Verdict }
import ./ranges { Span }

pub fn checkout() -> Feature {
  var feature = Feature("Checkout")
  add_total(edit feature)
  add_choice(edit feature, "Country", :medium, ["US", "Canada", "Germany"], ["Antarctica"])
  add_choice(edit feature, "Delivery", :medium, ["Standard", "Express", "Pickup"], [])
  add_choice(edit feature, "Payment", :high, ["Card", "PayPal", "Cash"], ["Expired card"])
  add_choice(edit feature, "Coupon", :medium, ["None", "10% off"], ["Already used"])
  add_choice(edit feature, "Customer", :low, ["Guest", "Member"], [])

  forbid(edit feature, ["Canada", "Germany", "Antarctica", "Pickup"], "The only shop is in Ohio.")
  forbid(edit feature, ["Standard", "Express", "Cash"], "Couriers don't take cash.")
  forbid(edit feature, ["10% off", "Already used", "Guest"], "Guests don't see the coupon field.")

  feature.toggle_worry(part_id(feature, "10% off"))
  feature.settled.extend([:inputs, :conditions, :rules, :risks])
  feature
}

fn add_total(edit feature: Feature) {
  id = feature.add_input("Cart total", :number)
  feature.rescale(id, Scale { places: 2, unit: "$" }) catch _ { panic("it has no ranges yet") }
  feature.set_stakes(id, :high)

  ranges: List<(Amount, Amount, Text, Verdict)> = [
    (-endless, -1, "", :unreachable),
    (0, 0, "empty cart", :rejected),
    (1, 4999, "shipping is charged", :accepted),
    (5000, 200_000, "shipping is free", :accepted),
    (200_001, 499_999, "", :unknown),
    (500_000, endless, "over the order limit", :rejected),
  ]
  for (low, high, name, verdict) in ranges {
    feature.put_range(id, none, Span { low, high }, name, verdict) catch _ {
      panic("these ranges are apart")
    }
  }

  feature.settled.extend([:values(id), :rejects(id)])
}

fn add_choice(
  edit feature: Feature,
  name: Str,
  stakes: Stakes,
  accepted: [Text],
  rejected: [Text],
) {
  id = feature.add_input(name, :choice)
  feature.set_stakes(id, stakes)
  feature.add_options(id, accepted, :accepted)
  feature.add_options(id, rejected, :rejected)
  feature.settled.extend([:values(id), :rejects(id)])
}

fn forbid(edit feature: Feature, labels: [Text], reason: Str) {
  chosen = labels.map(label => part_id(feature, label))
  feature.add_rule(chosen, reason)
}

pub fn part_id(feature: Feature, label: Str) -> Int {
  parts = feature.inputs.flat_map(input => input.parts())
  parts.first_where(it => it.label == label)?.part.id else panic("no part has this label")
}
