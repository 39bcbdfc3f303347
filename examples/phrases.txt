# Each line is "closure:", "hazard:", "advisory:", "cancel:" or "cancelled:", and then a phrase.
# Phrases match whole words, so list each form of a word that people write.
closure: clsd
closure: closed
closure: closure

hazard: crane
hazard: cranes
hazard: bird
hazard: birds
hazard: obstacle
hazard: ice
hazard: work in progress
hazard: wip

# These are longer than the phrases that they overlap, so they overrule them.
advisory: no longer closed
advisory: no longer clsd
advisory: crane removed
advisory: not cancelled
advisory: not canceled

# A denial or a promise needs a line for each form of "cancel" below that can follow it. The lines
# that begin with 't match the end of don't, can't, won't and the like.
advisory: not cancel
advisory: not cancel notice
advisory: not cnl
advisory: cannot cancel
advisory: cannot cancel notice
advisory: cannot cnl
advisory: 't cancel
advisory: 't cancel notice
advisory: 't cnl
advisory: ’t cancel
advisory: ’t cancel notice
advisory: ’t cnl
advisory: will cancel
advisory: will cancel notice
advisory: will cnl

# The reference of the cancelled notice comes straight after one of these.
cancel: cancel
cancel: cancels
cancel: cancel notice
cancel: cancels notice
cancel: cnl

# It comes straight before one of these.
cancelled: cancelled
cancelled: is cancelled
cancelled: are cancelled
cancelled: canceled
cancelled: is canceled
cancelled: are canceled
