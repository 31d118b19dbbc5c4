absence absolutely accept accident accidentally accommodate accommodation accompany achieve
achievement acknowledge acquire across actually address adventure advertisement again against
aggressive almost already although altogether always amateur amazing ancient answer anxious
apparent apparently appear appearance appreciate argument athlete atmosphere attached attention
audience autumn available average awful awkward balloon bargain basically beautiful because
beginning behavior behaviour believe beneath benefit bicycle biscuit bought breathe brilliant
brought bruise build building business busy calendar campaign careful carefully castle category
caught ceiling cemetery century certain certainly challenge character chemical chocolate circle
climb clothes colleague college color colour column comfortable coming committee communicate
community comparison competition complete completely conclusion conscience conscious consequence
continue convenient could couldn't creature criticism curiosity curious dangerous daughter decide
decision definite definitely delicious describe description desperate determined develop dictionary
didn't difference different difficult dinosaur disappear disappeared disappoint disappointed
disastrous discipline discussion disease does doesn't don't doubt early eight eighth either
electricity embarrass embarrassed enormous enough environment equipment especially essential
eventually evidence exaggerate excellent except excited exciting exercise exhausted existence
experience experiment explanation extraordinary extremely familiar family famous fascinating
favorite favourite February ferocious field fierce finally foreign fortunately forty forward
frequently friend friends frightened frightening furious generally genuine gigantic gorgeous
government grammar grateful guarantee guard guess guide happened height hilarious history honest
horrible hospital humorous hundred imagine immediately important impossible incredible independent
information intelligent interest interesting interrupt island jealous journey knife knock knowledge
language laugh laughed leisure length library lightning listen machine magnificent marvellous
marvelous meant measure medicine millennium minute mischievous miserable mountain muscle mysterious
mystery natural naughty necessary neighbor neighbour neither nervous noticeable nuisance occasion
occasionally occur occurred ocean often opinion opportunity opposite ordinary original parallel
parliament particular particularly peculiar people perhaps permanent persuade photograph physical
picture pleasant poisonous popular position possess possession possible potatoes precious preferred
pressure privilege probably profession promise pronunciation purpose question queue realise realize
really receipt receive received recent recognise recognize recommend regular relevant relieved
remember responsible restaurant rhyme rhythm ridiculous rough sacrifice said sandwich Saturday
schedule school science scissors secretary sentence separate serious several should shoulder
signature similar sincerely soldier special spectacular station stomach straight strange strength
succeed success successful suddenly sufficient suggest suppose sure surprise surprised suspicious
symbol system taught technique temperature terrible terrified thorough though thought through
Thursday together tomorrow tongue tough treasure tremendous tried trouble truly Tuesday twelfth
unfortunately unique until unusual useful usually valuable variety various vegetable vehicle
vicious village Wednesday weird whistle wonderful would writing written wrong yacht
