// The cooler, which is saved in the browser, and what's wrong with it.
import storage
import ../rules/drips
import ../rules/example { example_cooler }

live store = storage.slot("cooler", example_cooler(), area: :unsent)

pub live cooler = @store.value
pub live hazards = drips.hazards(@cooler.spaces, @cooler.order)
