accept except
advice advise
affect effect
allowed aloud
bare bear
been bean
blew blue
board bored
brake break
breath breathe
buy by bye
cereal serial
dear deer
desert dessert
flour flower
guessed guest
hear here
heard herd
hole whole
hour our
its it's
knew new
knight night
know no
loose lose
mail male
meat meet
of off
one won
pair pear
passed past
peace piece
plain plane
practice practise
principal principle
quiet quite
rain reign
right write
road rode
sail sale
scene seen
sea see
sight site
son sun
stair stare
stationary stationery
steal steel
tail tale
their there they're
threw through
to too two
wait weight
weak week
wear where were we're
weather whether
which witch
who's whose
wood would
your you're
