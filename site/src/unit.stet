// What a number can count, and how the page writes that. reading/endings.stet reads it.
import ./fact { Kind }
import ./language { Language }

// `english` and `french` are how the page writes a quantity.
pub table Unit  | kind: Kind  | english: Str        | french: Str {
  bare          | :number     | "#"                 | "#"
  dollars       | :amount     | "$#"                | "# $"
  us_dollars    | :amount     | "US$#"              | "# $ US"
  euros         | :amount     | "€#"                | "# €"
  percent       | :percentage | "#%"                | "# %"
  minutes       | :duration   | "# minute(s)"       | "# minute(s)"
  hours         | :duration   | "# hour(s)"         | "# heure(s)"
  days          | :duration   | "# day(s)"          | "# jour(s)"
  business_days | :duration   | "# business day(s)" | "# jour(s) ouvrable(s)"
  weeks         | :duration   | "# week(s)"         | "# semaine(s)"
  months        | :duration   | "# month(s)"        | "# mois"
  years         | :duration   | "# year(s)"         | "# an(s)"
  km_an_hour    | :measure    | "# km/h"            | "# km/h"
  kilometres    | :measure    | "# km"              | "# km"
  metres        | :measure    | "# m"               | "# m"
  centimetres   | :measure    | "# cm"              | "# cm"
  square_km     | :measure    | "# km²"             | "# km²"
  square_metres | :measure    | "# m²"              | "# m²"
  square_cm     | :measure    | "# cm²"             | "# cm²"
  cubic_metres  | :measure    | "# m³"              | "# m³"
  cubic_cm      | :measure    | "# cm³"             | "# cm³"
  hectares      | :measure    | "# ha"              | "# ha"
  litres        | :measure    | "# litre(s)"        | "# litre(s)"
  kilograms     | :measure    | "# kg"              | "# kg"
  tonnes        | :measure    | "# tonne(s)"        | "# tonne(s)"
  celsius       | :measure    | "#°C"               | "# °C"
}

pub fn Unit.pattern(self, language: Language) -> Str {
  match language {
    :english => @english
    :french => @french
  }
}
