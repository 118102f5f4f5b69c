arise awake bear beat become begin behold bend bet bid bind bite bleed blow break breed bring build
burst buy cast catch choose cling come cost creep cut deal dig do draw drink drive dwell eat fall
feed feel fight find flee fling fly forbid forget forgive freeze get give go grind grow hang hear
hide hit hold hurt keep kneel know lay lead leave lend let lose make mean meet mistake outrun
overcome pay put quit read rebuild rewind ride ring rise run say see seek sell send set shake shed
shine shoot shrink shut sing sink sit slay sleep slide sling slink speak speed spend spin spit split
spread spring stand steal stick sting stink stride strike string strive swear sweep swim swing take
teach tear tell think throw thrust tread understand undo unwind upset wake wear weave weep win wind
withdraw wring write
