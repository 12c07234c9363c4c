// The lemma for widening a trail.
part of trail

pub proof fn widening_is_sound<W: Word + Plain>(
  narrow: Trail<W>,
  spills: Spills<W>,
  wide: Trail<Wide>,
  wide_spills: Spills<Wide>,
) {
  require narrow.is_sound(spills), narrow.is_widened_as(wide), are_widened_as(spills, wide_spills)
  claim wide.is_sound(wide_spills)
}
