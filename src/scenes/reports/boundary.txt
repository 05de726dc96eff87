Visit        Earlier  Now           Relied on averaging  Changed by
stopped      within   within        no                   -
on-the-hour  within   exceeds       no                   separating day and night
one-second   within   inconclusive  no                   separating day and night
played-on    within   exceeds       no                   separating day and night
loud         exceeds  exceeds       no                   -
quiet        within   within        no                   -
dawn         exceeds  inconclusive  no                   separating day and night

Of 7 earlier findings, 4 changed, and 0 relied on averaging decibels directly.
