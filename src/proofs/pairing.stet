// A clear pair is still clear when time runs backward, so the latest pairing has it too.
part of pairing

proof fn mirror_keeps_clear(
  peaks: [Spot?],
  compounds: [Spot?],
  peak_images: [Spot?],
  compound_images: [Spot?],
  i: Int,
  j: Int,
  tolerance: Time,
) {
  require are_mirrored(peaks, peak_images), are_mirrored(compounds, compound_images)
  require is_clear_pair(peaks, compounds, i, j, tolerance)
  claim is_clear_pair(
    peak_images,
    compound_images,
    peaks.size - 1 - i,
    compounds.size - 1 - j,
    tolerance,
  )
}
