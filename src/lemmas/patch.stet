// The lemmas that ../patch.stet relies on.

part of patch

pub proof fn cell_is_value(patch: Patch, x: Int, row: Int, k: Int) {
  require patch.is_sound(), 0 <= row < patch.rows, 0 <= k < 64
  claim patch.cell(row, patch.offset(x) + k) == patch.value(x + k, patch.y + row)

  beyond = patch.offset(x) + k - lanes * (patch.tiles + 1)
  prove if beyond >= 0 {
    patch.cell(row, patch.offset(x) + k) == patch.cell(row + 1, beyond)
  }
}
