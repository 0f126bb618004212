# Did the driver bonus shorten waits, or did it only coincide with light demand?

random rain           ~ bernoulli(0.3)
random demand_shock   ~ normal(0, 1)
random promotion_luck ~ uniform(0, 1)
random request_luck   ~ uniform(0, 1)
random driver_luck    ~ uniform(0, 1)
random traffic        ~ exponential(0.5)

# The company mostly offers its bonus on days that look quiet.
demand = 900 * exp(0.15 * demand_shock) + 300 * rain
bonus  = if promotion_luck < (if demand < 900 then 0.7 else 0.1) then 4 else 0

# Each of 400 drivers decides whether to work. Prices surge when they're scarce.
drivers  = binomial_at(driver_luck, 400, 0.55 + 0.02 * bonus - 0.05 * rain)
price    = 12 * max(1, demand / (3.6 * drivers))
requests = poisson_at(request_luck, demand * (12 / price) ^ 0.4)
wait     = 1 + 0.3 * (requests / drivers) ^ 2 + traffic

# It was dry, the bonus ran, and the average wait was about five minutes.
observe not rain
observe bonus > 0
observe 4.5 <= wait <= 5.5

force bonus = 0
report wait
