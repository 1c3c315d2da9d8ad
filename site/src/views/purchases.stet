// A color's two purchases, with a button for each amount.
import ../rules/shopping { Item }
import ../shopping_words
import ../store
import ./buy_button { BuyButton }

pub view Purchases(item: Item) {
  for purchase in shopping_words.purchases(store.diary, item) key purchase.heading {
    <div class="purchase">
      <h4>{purchase.heading}</h4>
      for at, line in purchase.lines key at {
        <div class="line">
          <p>{line.text}</p>
          if line.amount is some(amount) { <BuyButton color={item.color} amount={amount}/> }
        </div>
      }
    </div>
  }
}
