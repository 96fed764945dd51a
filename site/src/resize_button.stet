import ../../share/booking { Trays }

// Offers another size in a shipment's form. It draws nothing unless `trays` is enough for a
// shipment.
pub view ResizeButton(trays: Int, on.resize: Trays) {
  amount = Trays.of(trays) else return

  <button type="button" class="small" on.click={on.resize(amount)}>
    "Make it {amount.with_commas()}"
  </button>
}
