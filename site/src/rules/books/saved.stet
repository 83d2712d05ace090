// The form in which the books are saved and copied.
part of books

// What's saved, and what a copy holds. The cooler's fields are at the top, as they were before
// there was a record.
pub type Saved { pub readonly cooler: Flat<Cooler>, pub readonly record: Record? = none }
  where record is not some(kept) or present_tenants(kept.accounts) == cooler.value.tenants
  claim @record is not some(kept) or adds_up(kept)

pub Saved is Json { is_saved = true }

pub fn Saved.without_record(cooler: Cooler) -> Saved { Saved { cooler: Flat(cooler) } }

pub fn Saved.opened_on(self, clock: Date) -> Books {
  Books { cooler: @cooler.value, record: @record else return Books.start(@cooler.value, clock) }
}

pub fn Books.saved(self) -> Saved { Saved { cooler: Flat(@cooler), record: @record } }
