# Bidding for Track Closures

An HTTP service that ranks sealed track repair bids by price plus the disruption that each contractor's closures would cause to the timetable.
