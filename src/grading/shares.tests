fn least_share(text: Str) -> Percent? { (try Threshold.read(text)).least_share() }

test "a threshold is a fraction or a percentage" {
  expect least_share("1/2") == 50
  expect least_share("1 / 5") == 20
  expect least_share("1/1") == 100
  expect least_share("12.5%") == 12.5
  expect least_share("100 %") == 100
}

test "33.33% is less than a third" {
  expect least_share("1/3") == 33.34
  expect least_share("2/3") == 66.67
  expect least_share("1/4294967295") == 0.01
}

test "a threshold is above nothing and at most the whole" {
  expect Threshold.read(each("0/2", "3/2", "1/0", "0/0", "-1/2", "0%", "100.01%", "-5%")) is none
}

test "other text isn't a threshold" {
  expect Threshold.read(each("", "half", "50", "0.5", "1/", "1/2/3", "%", "33.333%")) is none
}
