import ./falcon { Falcon }
import ./layout { Layout }
import ./leader { Leader }

// Everything outside the flock that its birds respond to, at one moment.
pub data Scene { layout: Layout, leader: Leader, falcon: Falcon? = none }
