# Both offices refuse the notice, and the gazette then closes for good. A plain resume would leave
# the slip stuck on its way there, so the person names the annex.
offices desk permits gazette annex

step issue-permit by permits irreversible
step publish-notice by gazette or annex irreversible

submit bakery to desk for issue-permit publish-notice

refuse publish-notice until 30
crash gazette at 20 down forever
resume bakery at 35 with desk
resume bakery at 40 with annex
