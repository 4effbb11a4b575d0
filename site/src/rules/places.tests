// Each region's countries, listed a second time by the names that she sees. A country that's added
// or moved in only the table fails the test.
fn atlas(region: Region) -> Str {
  match region {
    :europe => "Austria, Croatia, Elsewhere in Europe, France, Germany, Greece, Iceland, Ireland, Italy, Netherlands, Norway, Portugal, Spain, Switzerland, United Kingdom"
    :asia => "China, Elsewhere in Asia, India, Indonesia, Japan, Nepal, Philippines, Singapore, South Korea, Thailand, Vietnam"
    :oceania => "Australia, Elsewhere in Oceania, Fiji, New Zealand"
    :north_america => "Canada, United States"
    :latin_america => "Argentina, Brazil, Chile, Colombia, Costa Rica, Cuba, Elsewhere in the Americas, Mexico, Peru"
    :africa => "Egypt, Elsewhere in Africa or the Middle East, Jordan, Kenya, Morocco, South Africa, Tanzania"
    :antarctica => "Antarctica"
  }
}

test "each country is in its true region" {
  region = each(Region.all)
  countries = Place.all.filter(it => it.region == region).map(it => Text(it.label))
  expect countries.sorted().join(", ") == atlas(region)
}
