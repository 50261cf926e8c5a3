// How far over a household would be, in words. The places that say so differ on purpose, and each
// has a function here that says why.
import ./balance { Excess }
import ./weights { Pounds, lb }

// `noun` is what `Classes.noun` calls the class.
pub data OverClass { noun: Text, weight: Pounds }

// A refusal gives just the first reason that the server finds, which is one of these two.
pub fn in_class(weight: Pounds, noun: Str) -> Text { "{lb(weight)} over in {noun}" }

pub fn in_total(weight: Pounds) -> Text { "{lb(weight)} over their total" }

// A request is for one package, and whoever makes or answers it sees both halves, if both apply.
// Gives "1.50 lb over in steak, and 0.50 lb over their total".
pub fn for_request(excess: Excess, noun: Str) -> Text {
  var parts = List<Text>()
  if excess.in_class > 0 { parts.push(in_class(excess.in_class, noun)) }
  if excess.in_total > 0 { parts.push(in_total(excess.in_total)) }
  parts.join(", and ")
}

// An approval's line in the activity is worded as its request was, unless the package fits the
// total. It then says "over their share", as those lines did before there was a rule about totals.
// The activity is never rewritten, so that keeps old and new lines alike. This is none if it fits.
pub fn for_approval(excess: Excess, noun: Str) -> Text? {
  if excess.fits() { return none }
  if excess.in_total == 0 { return "{lb(excess.in_class)} over their share" }
  for_request(excess, noun)
}

// Ticked packages may be of several classes, and each that's over is given, so that people know
// what to untick. The household is named, since the sentence has nobody for "their" to mean. This
// is none if they all fit.
pub fn for_ticked(classes: [OverClass], over_total: Pounds, household: Str) -> Text? {
  var parts = classes.map(it => in_class(it.weight, it.noun))
  if over_total > 0 {
    parts.push("{lb(over_total)} over the total for {household}")
  }

  if parts.is_empty() { none } else { parts.join(", and ") }
}
