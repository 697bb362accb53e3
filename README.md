# More Clippings Like These

A broker that sends newly digitized newspaper articles to the researchers whose sample clippings
they resemble. So far, a publisher can sign in with `PUBLISHER token` and send
`PUBLISH reference text`.
