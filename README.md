# stretches

Surveys a shuttle's sensor folders, and lists the periods when every sensor left a sound frame
close enough in time.
