// What a number can count, and how each language says so.
import ./fact { Kind }
import ./language { Language }

// `english` and `french` are how the page writes a quantity.
pub table Unit  | kind: Kind  | english: Str        | french: Str {
  bare          | :number     | "#"                 | "#"
  dollars       | :amount     | "$#"                | "# $"
  us_dollars    | :amount     | "US$#"              | "# $ US"
  euros         | :amount     | "€#"                | "# €"
  percent       | :percentage | "#%"                | "# %"
  minutes       | :duration   | "# minute(s)"       | "# minute(s)"
  hours         | :duration   | "# hour(s)"         | "# heure(s)"
  days          | :duration   | "# day(s)"          | "# jour(s)"
  business_days | :duration   | "# business day(s)" | "# jour(s) ouvrable(s)"
  weeks         | :duration   | "# week(s)"         | "# semaine(s)"
  months        | :duration   | "# month(s)"        | "# mois"
  years         | :duration   | "# year(s)"         | "# an(s)"
  km_an_hour    | :measure    | "# km/h"            | "# km/h"
  kilometres    | :measure    | "# km"              | "# km"
  metres        | :measure    | "# m"               | "# m"
  centimetres   | :measure    | "# cm"              | "# cm"
  square_km     | :measure    | "# km²"             | "# km²"
  square_metres | :measure    | "# m²"              | "# m²"
  square_cm     | :measure    | "# cm²"             | "# cm²"
  cubic_metres  | :measure    | "# m³"              | "# m³"
  cubic_cm      | :measure    | "# cm³"             | "# cm³"
  hectares      | :measure    | "# ha"              | "# ha"
  litres        | :measure    | "# litre(s)"        | "# litre(s)"
  kilograms     | :measure    | "# kg"              | "# kg"
  tonnes        | :measure    | "# tonne(s)"        | "# tonne(s)"
  celsius       | :measure    | "#°C"               | "# °C"
}

pub fn Unit.pattern(self, language: Language) -> Str {
  match language {
    :english => @english
    :french => @french
  }
}

pub const american_dollars = "usd|us dollar|us dollars|u.s. dollar|u.s. dollars|american dollar|"
  + "american dollars|united states dollar|united states dollars"

// What's read as this unit after a number, in either language. For "$ US", see reading/wrapping.
pub table Unit.spellings(self) -> Str {
  :bare          => ""
  :dollars       => "$|dollar|dollars|cad|canadian dollar|canadian dollars"
  :us_dollars    => american_dollars
  :euros         => "€|euro|euros|eur"
  :percent       => "%|percent|per cent|pour cent|p. 100"
  :minutes       => "minute|minutes|min"
  :hours         => "hour|hours|hr|hrs|heure|heures|h"
  :days          => "day|days|calendar day|calendar days|jour|jours|jours civils|journee|journees"
  :business_days => "business day|business days|working day|working days|jour ouvrable|jours ouvrables"
  :weeks         => "week|weeks|semaine|semaines"
  :months        => "month|months|mois"
  :years         => "year|years|an|ans|annee|annees"
  :km_an_hour    => "km/h|kilometre per hour|kilometres per hour|kilometres a l'heure"
  :kilometres    => "km|kilometre|kilometres|kilometer|kilometers"
  :metres        => "m|metre|metres|meter|meters"
  :centimetres   => "cm|centimetre|centimetres"
  :square_km     => "km²|square km|square kilometre|square kilometres|kilometre carre|kilometres carres"
  :square_metres => "m²|square metre|square metres|square meters|metre carre|metres carres"
  :square_cm     => "cm²|square centimetre|square centimetres|centimetre carre|centimetres carres"
  :cubic_metres  => "m³|cubic metre|cubic metres|cubic meters|metre cube|metres cubes"
  :cubic_cm      => "cm³|cubic centimetre|cubic centimetres|centimetre cube|centimetres cubes"
  :hectares      => "ha|hectare|hectares"
  :litres        => "litre|litres|liter|liters"
  :kilograms     => "kg|kilogram|kilograms|kilogramme|kilogrammes"
  :tonnes        => "tonne|tonnes"
  :celsius       => "°c|degree celsius|degrees celsius|degres celsius"
}
