// The grammar of a novel that never gets anywhere.
//
// A rule's choices are parted by bars. <name> stands for another rule, and ^ makes the next letter
// a capital. Line breaks count as spaces. No rule may lead back to itself.

pub table Rule | choices: Str {
  paragraph    | """
    <sentence> <sentence> | <sentence> <sentence> <sentence> <sentence> | <speech> |
    <speech> <sentence> | <sentence> <speech>
    """
  sentence     | """
    ^<clause>. | ^<clause>, <conjunction> <clause>. | ^<when>, <clause>. | ^<clause>; <clause>. |
    ^<where> stood <thing>, <adjective> and <adjective>. | ^<when>, <person> <went> <where>. |
    It was <person> who <did> <thing>. | ^<thing> was as <adjective> as the <noun> <where>. |
    Nobody knew why <clause>. | ^<clause>—or so <person> <said>.
    """
  speech       | """
    “^<remark>,” <said> <person>. | “^<question>?” asked <person>, <how>. |
    “^<remark>!” <person> <said>. “^<question>?”
    """
  remark       | """
    I never <did> <thing> | you mustn’t <do> <thing> | we shall <do> it <when> |
    it isn’t <adjective> at all | there is no <noun> <where> | let <person> <do> the <noun>
    """
  question     | """
    who <did> <thing> | why is <thing> so <adjective> | won’t you <do> <thing> |
    is <person> <where>
    """
  clause       | """
    <person> <did> <thing> | <person> <went> <how> <where> | <person> <did> <thing> <where> |
    <thing> was <adjective> | <person> could not <do> <thing> | <thing> lay <where>
    """
  person       | "<name> | <name> | the <calling> | the <mood> <calling> | she | her <calling>"
  thing        | "the <noun> | the <adjective> <noun> | <whose> <noun> | <whose> <adjective> <noun>"
  where        | "<preposition> the <setting> | <preposition> the <adjective> <setting>"
  whose        | "his | her | their | that | one | <name>’s"
  conjunction  | "and | but | for | while | though | until | because"
  preposition  | "in | near | behind | beyond | outside | beside | inside | above"
  when         | """
    at dawn | at noon | after tea | before supper | on Sunday | in the end | at last |
    by moonlight | that winter | once more | all night | in a moment
    """
  name         | """
    Agnes | Mr Lestrade | Miss Marsh | Edgar | Zoë | Lady Enid | Silas | Mrs Trent | Dr Amory |
    Renée | Caleb | Old Tom | Cordelia | Sir Giles | Nora | Captain Quill | Eliza | Jasper
    """
  calling      | """
    vicar | sailor | widow | master | servant | poet | cook | doctor | stranger | teacher | aunt |
    miser | nurse | tailor | admirer | cousin | painter | squire | maid | baker | general | niece |
    actor | moon starer
    """
  mood         | """
    silent | stern | weary | proud | timid | elder | naïve | sly | gentle | restless | ill-used |
    late
    """
  adjective    | """
    dirty | silent | old | pale | cold | stale | grand | rare | lost | narrow | torn | sacred |
    dusty | plain | secret | elegant | ruined | scarlet | damp | golden | little | strange | empty |
    quiet | broken | dear | green | noble | faded | warm | curious | remote | neat | large |
    modest | ancient | frozen | vile
    """
  noun         | """
    letter | lamp | coat | ring | map | rose | stone | cart | horse | plate | candle | diary |
    pistol | clock | bonnet | purse | ladder | teapot | mirror | key | lemon | spear | medal |
    saddle | violin | ribbon | crate | basket | portrait | lantern | thread | sermon | parcel |
    cigar | glove | box | locket | sonnet | oar | net
    """
  setting      | """
    room | garden | inn | chapel | stable | attic | orchard | harbour | café | mill | forest |
    cellar | manor | lane | station | parlour | tower | meadow | market | library | kitchen |
    castle | barn | theatre
    """
  did          | """
    found | lost | stole | hid | mended | sold | admired | dropped | carried | seized | painted |
    buried | noticed | wanted | traced | rescued | kept | raised | described | returned | dreaded |
    earned | saw | took
    """
  do           | """
    find | steal | hide | mend | sell | trust | carry | bear | forget | resist | name | leave |
    spare | reach
    """
  went         | """
    waited | sat | lingered | wept | paced | slept | listened | dined | stood | wandered | knelt |
    rested
    """
  said         | "said | cried | sighed | whispered | declared | replied | insisted | muttered"
  how          | """
    alone | sadly | in silence | at ease | calmly | in despair | softly | with a smile | uneasily |
    in earnest
    """
}
