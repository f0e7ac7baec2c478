import ./samples { blame, transfer }

test "a reattribution needs a cause or a contract" {
  expect json.try_decode<Finding>(`{"type": "reattribute", "ticket": "A", "contract": "globex"}`)
    == transfer("A", "globex")
  expect json.try_decode<Finding>(`{"type": "reattribute", "ticket": "A", "cause": "customer"}`)
    == blame("A", :customer)
  expect json.try_decode<Finding>(`{"type": "reattribute", "ticket": "A"}`) is none
}
