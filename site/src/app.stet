// A stitching log that learns how far a skein goes, and plans where a change of dye lot will hide.
import ./store
import ./views/cloth { Cloth }

view Page() {
  <main class="flow">
    for id in store.forecast.diary.queue() key id {
      <Cloth forecast={store.forecast} commission={id}/>
    }
  </main>
}
