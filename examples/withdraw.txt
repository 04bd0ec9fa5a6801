# Both applicants withdraw. The bakery's slip is held up at the permits office, so it's turned back.
# The cafe already has its permit.
offices desk registry annex fire permits

step reserve-name by registry or annex undo release-name
step book-inspection by fire undo cancel-inspection
step issue-permit by permits irreversible

submit cafe to desk for issue-permit
submit bakery to desk for reserve-name book-inspection issue-permit

crash permits at 2 down 10
withdraw bakery at 5
withdraw cafe at 30
