closure: clsd
closure: closed
hazard: crane
hazard: bird activity
advisory: no longer closed
cancel: cancels
cancelled: cancelled
