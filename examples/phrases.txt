# Each line is "closure:", "hazard:", "advisory:", "cancel:" or "cancelled:", and then a phrase.
# Phrases match whole words, so list each form of a word that people write.
closure: clsd
closure: closed
closure: closure

hazard: crane
hazard: cranes
hazard: bird
hazard: birds
hazard: obstacle
hazard: ice
hazard: work in progress
hazard: wip

# These are longer than the phrases that they overlap, so they overrule them.
advisory: no longer closed
advisory: no longer clsd
advisory: crane removed
advisory: do not cancel
advisory: does not cancel
advisory: doesn't cancel
advisory: doesn’t cancel
advisory: will not cancel
advisory: not cancelled

# These are shorter than "cancel notice", so each needs a second form to overrule that.
advisory: don't cancel
advisory: don't cancel notice
advisory: don’t cancel
advisory: don’t cancel notice
advisory: won't cancel
advisory: won't cancel notice
advisory: won’t cancel
advisory: won’t cancel notice
advisory: will cancel
advisory: will cancel notice

# The reference of the cancelled notice comes straight after one of these.
cancel: cancel
cancel: cancels
cancel: cancel notice
cancel: cancels notice
cancel: cnl

# It comes straight before one of these.
cancelled: cancelled
cancelled: is cancelled
cancelled: are cancelled
