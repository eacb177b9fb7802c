     customer     margin %       profit      dollars      balance days overdue
         Acme         24.9        19.90        86.80        86.80           36
        Birch            -            -        19.99       106.79            0
        Cedar            -        -5.00            -            -            0

Birch: margin % needs profit, which needs cost, which is missing
Birch: profit needs cost, which is missing
Cedar: margin % divides by zero in 100 * profit / price
Cedar: dollars got no answer from dollars_per(currency)
Cedar: balance needs dollars, which got no answer from dollars_per(currency)

Acme: days overdue is 36
  if(paid, 0, max(0, today() - due)) -> 36
    paid -> false
    0 -> skipped
    max(0, today() - due) -> 36
      today() - due -> 36
        today() -> date(2027, 1, 6)
        due -> date(2026, 12, 1)
