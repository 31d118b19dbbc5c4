a able about above act add after age ago air all alone along also am an and animal ant any apple
are area arm art as ask at ate away baby back bad bag bake ball band bank bat bath be beach bear
beat became become bed bee been before began begin begun behind bell below belt bend bent best
better between big bike bill bird bit bite black bled blew block blood blow blue boat body bog bone
book boot born both bottle box boy brain bread bring broke brother brown burn burnt bus but buy by
cake call came camp can can't cap car card care carry case cat catch cause chair change cheap check
chest child children chip choose chose city class clean clear clock close cloth cloud coat cold
come cook cool corn cost country cow crash cried cross crowd cry cup cut cute dad dance dark date
day dead deal deep desk did die dig dinner dirt do dog done door down drank draw dream dress drew
drink drive drop drove drunk dry duck dug each ear earth east easy eat egg end even ever every eye
face fact fall far farm fast fat father fear fed feed feel feet fell felt few fight fill film find
fine fire first fish fit five flat flew floor fly food foot for forest forget forgot form found
four fox free from front full fun funny game garden gate gave get girl give glad glass go goal god
goes gold gone good got grass great green grew ground group grow had hair half hall hand hang happy
hard has hat hate have he head hear heart heat held help her here hid hide high hill him his hit
hold home hop hope hoped hoping hopped hopping horse hot house how huge hung hunt hurt i i'd i'll
i'm ice idea if ill in inside into is it its job join jump just keep kept key kick kid kill kind
king lady lake land large last late later lay lead learn least leave led leg lend lent less let
letter lie life lift light like line lion list little live lock long look lost lot loud love lovely
low luck lunch mad made make man many map mark mat match may me meal mean men met mile milk mind
mine miss mom money month moon more morning most mother mouse mouth move much mud mug mum must my
name near neck need nest net never new next nice night nine no none north nose not note nothing now
number odd of off oil old on once one only open or other our out outside over own pack page pain
paint paper park part party pass path pay pen pet pick pig pin pink place plan plant plate play
point pond pool poor post pot pretty pull pupil push put queen quick race rain ran rang rat reach
read ready real red rest rich ride ring rise river road rock rode roof room rope rose round rule
run sad safe same sand sang sank sat save saw say scared sea seat see seed seem seen sell send sent
set seven shake shall shape share sharp she sheep shell shine ship shirt shoe shone shook shoot
shop short shot shout show shut sick side sing sink sister sit six size skin sky sleep slept slid
slide slip slow small smell smile snake snow so sock soft sold some something son song soon sorry
sort sound soup south space speak speed spell spend spent spoke sport spot spring stand star stare
start state stay step stick still stone stood stop store storm story street strong stuck such
summer sun sung sunk swam sweet swim swum table take talk tall tap tape tea teach teacher team
teeth tell ten tent test than thank that the them then these they thin thing think this those three
till time tiny tip tired to today told took tooth top town toy track train tree trick trip truck
true try turn under up upon us use very wake walk wall want war warm was wash watch water wave way
we we'll well went west wet what when while white who why wide wild will win wind window wing
winter wish with woke woman women won word wore work world year yellow yes yet you young
