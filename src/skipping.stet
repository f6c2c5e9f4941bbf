// Sets aside the remarks whose codes the user doesn't migrate.
part skipping_rules

import json { Json }
import ./bookings { Booking, is_capitals_and_digits }
import ./codes { category_of, mentions_assistance }
import ./itineraries { Itinerary, are_exact }
import ./plans { can_place, is_placeable, places_or_queues }
import ./remarks { category_of_remark, code_of_remark, notes_unlisted_infant, protected_codes }
import ./review { Issue, any_holds }

pub type SkipList { codes: Set<Text> = Set() }  // in capitals

pub fn SkipList.new() -> SkipList { SkipList {} }

pub fn SkipList.has(self, code: Str) -> Bool { @codes.has(code) }

pub SkipList is Shown {
  fn text(self) -> Text { @codes.keys().join(",") }
}

pub SkipList is FromText {
  misfit = "must be codes of letters and digits with commas between, such as DOCS,TKNE"

  fn read(text: Str) -> SkipList? {
    codes = text.split(',').map(code => code.upper_ascii())
    if codes.all(code => is_capitals_and_digits(code)) {
      SkipList { codes: Set.of(codes) }
    } else {
      none
    }
  }
}

// `remark` counts from 1.
pub data Skipped { locator: Text, version: Text, remark: Int, text: Text }

pub Skipped is Json

// Takes the skipped remarks out of the decided ones, and returns their records. Each becomes none,
// as a dismissed one is, so the others keep their numbers.
pub fn skip_remarks(
  booking: Booking,
  itineraries: [Itinerary],
  edit kept: List<Text?>,
  skip_list: SkipList,
) -> List<Skipped> {
  proved require are_exact(booking, itineraries)
  claim are_kept(booking, itineraries, skip_list, old kept, kept)
  claim lists_skipped(booking, old kept, kept, result)

  if skip_list.codes.is_empty() { return [] }

  spec decided = kept
  var skipped = List<Skipped>()
  for index in 0..kept.size {
    invariant lists_skipped(booking, decided[..index], kept[..index], skipped)

    if kept[index] is some(text) and should_skip(booking, itineraries, skip_list, text) {
      skipped.push(Skipped {
        locator: booking.locator,
        version: booking.version,
        remark: index + 1,
        text,
      })

      kept[index] = none
    }
  }

  skipped
}

// Nobody reads a skipped remark before its order is released, so the list can't drop a request for
// assistance, the name of an infant's adult, or the only record of an infant.
fn should_skip(booking: Booking, itineraries: [Itinerary], skip_list: SkipList, text: Str) -> Bool {
  proved require are_exact(booking, itineraries)
  claim result == is_skipped(booking, itineraries, skip_list, text)

  code = code_of_remark(text)
  if not skip_list.has(code) { return false }

  if category_of(code) is :infant or not protected_codes(text).is_empty() { return false }
  if notes_unlisted_infant(text, booking.names) { return false }

  // In a remark that can be placed, a mention is only a reference, such as the surname MAAS.
  not mentions_assistance(text) or is_placeable(booking, itineraries, text)
}
