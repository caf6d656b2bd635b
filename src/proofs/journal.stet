part of journal

spec fn Snapshot.is_correctable(self) -> Bool {
  every at in layout.manifest..journal_end { page.mend(@blocks[at - staging_flag]) is not none }
}

spec fn Snapshot.is_correction(self, finding: Finding) -> Bool {
  finding is :corrected(address, bits)
    and layout.manifest <= address < journal_end
    and page.mend(@at(address)) is some(mended)
    and bits == hamming.distance(@at(address), mended.block)
}

// Once its flips are corrected, the scratch area holds this commit.
spec fn Snapshot.mends_to(self, pages: [Page]) -> Bool {
  pages.size <= max_pages
    and (every slot in 0..pages.size {
      page.mend(@blocks[layout.first_slot + slot - staging_flag]) == pages[slot]
    })
    and page.mend(@blocks[layout.manifest - staging_flag]) is some(manifest)
    and promise.lists(manifest, pages)
}

proof fn scratch_reads_back(seen: Snapshot, cells: [Cell], pages: [Page]) {
  require seen.agrees_with(cells)
  claim if promise.has_staged(cells, pages) {
    seen.is_correctable() and seen.mends_to(pages) and every each in pages {
      each.address() < cells.size and promise.is_data(each.address())
    }
  }

  if not promise.has_staged(cells, pages) { return }
  unfold promise.has_staged(cells, pages)
  prove every at in layout.manifest..journal_end {
    page.mend(seen.blocks[at - staging_flag]) is some(mended)
      and cells[at].status is :settled
      and mended.block == cells[at].block
      and page.mend(cells[at].block) == mended
  }
}

proof fn correction_is_real(seen: Snapshot, cells: [Cell], pages: [Page], finding: Finding) {
  require seen.agrees_with(cells), promise.has_staged(cells, pages), seen.is_correction(finding)
  claim seen.counts_real_flips(finding, cells)

  if finding is :corrected(address, _) and page.mend(seen.at(address)) is some(mended) {
    prove identical(mended.block, cells[address].block)
  }
}

proof fn corrections_are_real(seen: Snapshot, cells: [Cell], pages: [Page], found: [Finding]) {
  require seen.agrees_with(cells), promise.has_staged(cells, pages)
  require every finding in found { seen.is_correction(finding) }
  claim every finding in found { seen.counts_real_flips(finding, cells) } by {
    correction_is_real(seen, cells, pages, finding)
  }
}
