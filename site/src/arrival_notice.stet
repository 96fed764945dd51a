// Says in a shipment's form that it won't arrive on the day that's typed there.
pub view ArrivalNotice(text: Str, offers_recount: Bool = true, on.recount) {
  <div class="alert warning new-arrival">
    <p>
      "{text} "
      if offers_recount {
        <button type="button" class="link" on.click={on.recount()}>"Count back again"</button>
      }
    </p>
  </div>
}
