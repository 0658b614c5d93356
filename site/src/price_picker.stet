import icons { Icon }

pub view PricePicker(label: Str, price: Int, least: Int, most: Int, on.change: Int) {
  <div class="price-picker end">
    <button
      class="icon small"
      aria-label="Lower {label}"
      disabled={price <= least}
      on.click={on.change(price - 1)}
    >
      <Icon name={icons.minus}/>
    </button>
    <output class="purse"><span class="coin"></span>"{price}"</output>
    <button
      class="icon small"
      aria-label="Raise {label}"
      disabled={price >= most}
      on.click={on.change(price + 1)}
    >
      <Icon name={icons.plus}/>
    </button>
  </div>
}
