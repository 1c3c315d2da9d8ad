// What to buy of each color, whether or not the shop has her lots.
import browser
import ../rules/shopping
import ../shopping_words
import ../store
import ./parts { Swatch }
import ./purchases { Purchases }

pub view ShoppingList() {
  live items = shopping.list(store.forecast)

  fn download() {
    text = shopping_words.plain_text(store.diary, @items)
    Files.download(File([text], "shopping-list-{store.today}.txt"))
  }

  <header>
    <hgroup>
      <h2>"Shopping list"</h2>
      <p>"What to buy, so that no change of lot falls between motifs that touch or are close."</p>
    </hgroup>
    <button class="primary" on.click={download()}>"Download the list"</button>
  </header>
  if @items.is_empty() { <p class="empty">{shopping_words.nothing_to_buy}</p> }
  <div class="items">
    for item in @items key item.color {
      color = store.diary.colors[item.color]
      <section class="card item" aria-label={color.name}>
        <h3><Swatch color={color.swatch}/>{color.name}</h3>
        <Purchases item={item}/>
      </section>
    }
  </div>
}
