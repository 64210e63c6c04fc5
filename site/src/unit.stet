// What a number can count, and how each language says so.
import ./fact { Kind }
import ./language { Language }

// `english` and `french` are how the page writes a quantity. `spellings` are all that it reads
// after a number, in either language.
pub table Unit  | kind: Kind  | english: Str        | french: Str             | spellings: Str {
  bare          | :number     | "#"                 | "#"                     | ""
  dollars       | :amount     | "$#"                | "# $"                   | "$|dollar|dollars|cad"
  us_dollars    | :amount     | "US$#"              | "# $ US"                | "$ us|usd|us dollars|u.s. dollars|dollars us|dollars americains"
  euros         | :amount     | "€#"                | "# €"                   | "€|euro|euros|eur"
  percent       | :percentage | "#%"                | "# %"                   | "%|percent|per cent|pour cent|p. 100"
  minutes       | :duration   | "# minute(s)"       | "# minute(s)"           | "minute|minutes|min"
  hours         | :duration   | "# hour(s)"         | "# heure(s)"            | "hour|hours|hr|hrs|heure|heures|h"
  days          | :duration   | "# day(s)"          | "# jour(s)"             | "day|days|calendar days|jour|jours|jours civils|journee|journees"
  business_days | :duration   | "# business day(s)" | "# jour(s) ouvrable(s)" | "business day|business days|working day|working days|jour ouvrable|jours ouvrables"
  weeks         | :duration   | "# week(s)"         | "# semaine(s)"          | "week|weeks|semaine|semaines"
  months        | :duration   | "# month(s)"        | "# mois"                | "month|months|mois"
  years         | :duration   | "# year(s)"         | "# an(s)"               | "year|years|an|ans|annee|annees"
  km_an_hour    | :measure    | "# km/h"            | "# km/h"                | "km/h|kilometres per hour|kilometres a l'heure"
  kilometres    | :measure    | "# km"              | "# km"                  | "km|kilometre|kilometres|kilometer|kilometers"
  metres        | :measure    | "# m"               | "# m"                   | "m|metre|metres|meter|meters"
  centimetres   | :measure    | "# cm"              | "# cm"                  | "cm|centimetre|centimetres"
  hectares      | :measure    | "# ha"              | "# ha"                  | "ha|hectare|hectares"
  litres        | :measure    | "# litre(s)"        | "# litre(s)"            | "litre|litres|liter|liters"
  kilograms     | :measure    | "# kg"              | "# kg"                  | "kg|kilogram|kilograms|kilogramme|kilogrammes"
  tonnes        | :measure    | "# tonne(s)"        | "# tonne(s)"            | "tonne|tonnes"
  celsius       | :measure    | "#°C"               | "# °C"                  | "°c|degrees celsius|degres celsius"
}

pub fn Unit.pattern(self, language: Language) -> Str {
  match language {
    :english => @english
    :french => @french
  }
}
