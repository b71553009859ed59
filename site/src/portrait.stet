// A customer's face, which shows what they think of their roll.
import ./customers { Customer }
import ./order { Stars }

const skin = "#7a4526"
const hair = "#1d1410"

// `stars` is none while they wait.
table mouth(stars: Stars?) -> Str {
  none    => "M27 43 q5 3 10 0"
  some(0) => "M27 45 q5 -4 10 0"
  some(1) => "M27 44 l10 -1"
  some(2) => "M26 42 q6 5 12 0"
  some(_) => "M25 41 q7 10 14 0 z"
}

pub view Portrait(customer: Customer, stars: Stars?) {
  <svg class="portrait" viewBox="0 0 64 64" aria-hidden="true">
    <rect width="64" height="64" fill="#ffdf8a"/>
    <ellipse cx="32" cy="68" rx="25" ry="17" fill={customer.clothes}/>
    <circle cx="32" cy="29" r="17" fill={hair}/>
    <ellipse cx="32" cy="36" rx="15.5" ry="17" fill={skin}/>
    <g fill="none" stroke={hair} stroke-width="2" stroke-linecap="round" stroke-linejoin="round">
      if stars == 3 {
        <path d="M23 35 q3 -4 6 0 M35 35 q3 -4 6 0"/>
      } else {
        <path d="M26 33.5 v1 M38 33.5 v1" stroke-width="3.6"/>
      }
      <path d={mouth(stars)} fill={if stars == 3 { "white" } else { "none" }}/>
    </g>
    <g fill={customer.clothes}>
      match customer.headwear {
        :hair => <path d="M16 29 q16 -22 32 0 q-16 -9 -32 0" fill={hair}/>
        :puffs => <path d="M10 16 a8 8 0 1 1 0 .1 M38 16 a8 8 0 1 1 0 .1" fill={hair}/>
        :wrap => <path d="M15 31 q-6 -24 13 -23 l10 -6 l2 7 q15 2 9 22 q-17 -12 -34 0"/>
        :cap => <path d="M15 27 a17 17 0 0 1 34 -3 l10 4 z"/>
        :helmet => <path d="M12 42 v-13 a20 20 0 0 1 40 0 v13 h-5 v-15 h-30 v15 z"/>
        :glasses => <path
          d="M21 34 a5 5 0 1 1 0 .1 M33 34 a5 5 0 1 1 0 .1"
          fill="none"
          stroke="#ffdf8a"
          stroke-width="1.5"
        />
      }
    </g>
  </svg>
}
