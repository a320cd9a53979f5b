# Rising Among Those You Follow

An HTTP posting service that finds the phrases that are suddenly rising among the accounts that each
reader follows.
