// Reads a figure that someone has typed.
part of measure

// Reads what someone typed, with or without the unit. It's none unless that's a figure which fits.
pub fn Definition.read(self, typed: Str) -> Figure? {
  number = @without_unit(typed)
  if has_stray_comma(number) { return none }
  figure = try Figure.of(try Amount.read(number.replace(",", "")))
  if @fits_stated_range(figure) { figure } else { none }
}

// Says why `read` gave none.
pub fn Definition.refusal(self, typed: Str) -> Text {
  if has_stray_comma(@without_unit(typed)) {
    "Decimals take a point, as in 8.5. A comma only separates thousands, as in 1,500."
  } else {
    "{@name} takes {@limits()}."
  }
}

fn Definition.without_unit(self, typed: Str) -> Text {
  // A table draws several spaces as one.
  (text, unit) = (typed.words().list().join(" "), @unit.words().list().join(" "))

  // A unit such as "-" or "5" mustn't be taken out of a bare number. A comma that can only be the
  // unit's, as in 2.5,000, shows that the number isn't bare.
  is_bare = text.bytes.all(it => it is '0'..='9' | '+' | '-' | '.' | ',')
  if is_bare and not (unit.has(',') and has_stray_comma(text)) { return text }
  if is_currency(unit) and text.strip_prefix("-{unit}") is some(rest) { return "-{rest.trim()}" }
  (text.strip_suffix(unit) else text.strip_prefix(unit) else text).trim()
}

// Whether any comma does something other than separate thousands. A sign or a wrong unit beside
// the number isn't the comma's fault.
fn has_stray_comma(text: Str) -> Bool {
  numbers = text.bytes.map(it => if it is '0'..='9' | '.' | ',' { it } else { ' ' })
  numbers.words().list().any(number => {
    (whole, fraction) = number.cut('.')
    if fraction?.has(',') == true { return true }
    (lead, some(rest)) = whole.cut(',') else return false
    lead.size is not 1..=3 or lead[0] == '0' or rest.split(',').list().any(it => it.size != 3)
  })
}
