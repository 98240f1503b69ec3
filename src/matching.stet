// The proof that symmetrical cells get matching niches, in any vault.
part of vault

// Wherever the symmetry takes a cell, the plan has one.
pub proof fn every_cell_has_its_copies(vault: Vault, cell: Cell, motion: Motion) {
  require vault.plan.cells.has(cell), vault.plan.wedge.symmetry.includes(motion)
  claim any image in vault.plan.cells { vault.plan.lays_on(motion, cell, image) }

  plan.cell_has_an_image(vault.plan, cell, motion)
}

// That one has the same parts in the same tiers, except that a mirrored cove slants the other way.
pub proof fn symmetrical_cells_match(vault: Vault, cell: Cell, motion: Motion, image: Cell) {
  require vault.plan.cells.has(cell), vault.plan.wedge.symmetry.includes(motion)
  require vault.plan.cells.has(image), vault.plan.lays_on(motion, cell, image)
  claim if vault.parts(cell) returns parts and vault.parts(image) returns images {
    niches.do_match(parts, images, motion.is_mirrored)
  }

  if vault.parts(cell) returns parts and vault.parts(image) returns images {
    prove every frame: Frame, other: Frame {
      if vault.has_frame(cell, frame)
          and niches.are_right(parts, frame)
          and vault.has_frame(image, other)
          and niches.are_right(images, other) {
        niches.do_match(parts, images, motion.is_mirrored)
      }
    } by {
      frames_are_copies(vault, cell, frame, motion, image, other)
      niches.copied_frames_match(frame, parts, other, images, motion.is_mirrored)
    }
  }
}

proof fn frames_are_copies(
  vault: Vault,
  cell: Cell,
  frame: Frame,
  motion: Motion,
  image: Cell,
  other: Frame,
) {
  require vault.plan.cells.has(cell), vault.plan.wedge.symmetry.includes(motion)
  require vault.plan.cells.has(image), vault.plan.lays_on(motion, cell, image)
  require vault.has_frame(cell, frame), vault.has_frame(image, other)
  claim any shift in 0..4 { niches.is_copy(frame, other, shift, motion.is_mirrored) }

  plan.corners_line_up(vault.plan, cell, motion, image)
  prove every shift in 0..4 {
    if vault.plan.lines_up(motion, cell, image, shift) {
      niches.is_copy(frame, other, shift, motion.is_mirrored)
    }
  }
}
