// The crowd, of which little shows from above but hats and shoulders.
import ../crowd
import ../rules/market { Market }

pub view Shoppers(market: Market, nose: F64?) {
  live shoppers = crowd.gather(market)

  for i, shopper in @shoppers key i {
    place = shopper.place_when(market, nose)
    <g
      class="shopper outfit-{shopper.outfit}"
      style.translate="{place.x.round_to(2)}px {place.y.round_to(2)}px"
    >
      <g transform="rotate({shopper.facing})">
        <ellipse class="shadow" rx="1.05" ry="1.35"/>
        if i % 3 == 0 {
          <rect class="bag" x="-0.3" y="1" width="1.1" height="0.55" rx="0.15"/>
        }
        <rect class="shoulders" x="-0.6" y="-1.15" width="1.05" height="2.3" rx="0.5"/>
        <circle class="head" cx="0.25" r="0.55"/>
        if i % 4 != 1 {
          <circle class="hat" cx="0.15" r="0.88"/>
          <circle class="hat" cx="0.15" r="0.35"/>
        }
      </g>
    </g>
  }
}
