# Quilt Yardage Calculator
An HTTP service, on Postgres, that tells quilters how much of each fabric to buy.
