// Where a traveler can go. Policies are sold by region, and a few leave out single countries.

pub table Region | label: Str {
  europe         | "Europe"
  asia           | "Asia"
  oceania        | "Oceania"
  north_america  | "USA and Canada"
  latin_america  | "Latin America and the Caribbean"
  africa         | "Africa and the Middle East"
  antarctica     | "Antarctica"
}

// A region that has more countries than are listed ends with a row for the rest.
pub table Place       | label: Str                               | region: Region {
  austria             | "Austria"                                | :europe
  croatia             | "Croatia"                                | :europe
  france              | "France"                                 | :europe
  germany             | "Germany"                                | :europe
  greece              | "Greece"                                 | :europe
  iceland             | "Iceland"                                | :europe
  ireland             | "Ireland"                                | :europe
  italy               | "Italy"                                  | :europe
  netherlands         | "Netherlands"                            | :europe
  norway              | "Norway"                                 | :europe
  portugal            | "Portugal"                               | :europe
  spain               | "Spain"                                  | :europe
  switzerland         | "Switzerland"                            | :europe
  united_kingdom      | "United Kingdom"                         | :europe
  other_europe        | "Elsewhere in Europe"                    | :europe
  china               | "China"                                  | :asia
  india               | "India"                                  | :asia
  indonesia           | "Indonesia"                              | :asia
  japan               | "Japan"                                  | :asia
  nepal               | "Nepal"                                  | :asia
  philippines         | "Philippines"                            | :asia
  singapore           | "Singapore"                              | :asia
  south_korea         | "South Korea"                            | :asia
  thailand            | "Thailand"                               | :asia
  vietnam             | "Vietnam"                                | :asia
  other_asia          | "Elsewhere in Asia"                      | :asia
  australia           | "Australia"                              | :oceania
  fiji                | "Fiji"                                   | :oceania
  new_zealand         | "New Zealand"                            | :oceania
  other_oceania       | "Elsewhere in Oceania"                   | :oceania
  canada              | "Canada"                                 | :north_america
  united_states       | "United States"                          | :north_america
  argentina           | "Argentina"                              | :latin_america
  brazil              | "Brazil"                                 | :latin_america
  chile               | "Chile"                                  | :latin_america
  colombia            | "Colombia"                               | :latin_america
  costa_rica          | "Costa Rica"                             | :latin_america
  cuba                | "Cuba"                                   | :latin_america
  mexico              | "Mexico"                                 | :latin_america
  peru                | "Peru"                                   | :latin_america
  other_latin_america | "Elsewhere in the Americas"              | :latin_america
  egypt               | "Egypt"                                  | :africa
  jordan              | "Jordan"                                 | :africa
  kenya               | "Kenya"                                  | :africa
  morocco             | "Morocco"                                | :africa
  south_africa        | "South Africa"                           | :africa
  tanzania            | "Tanzania"                               | :africa
  other_africa        | "Elsewhere in Africa or the Middle East" | :africa
  antarctica          | "Antarctica"                             | :antarctica
}
