from linkage import tip_position

def dig(pose):
    tip_position(pose.boom, pose.stick, pose.bucket)
    tip_position(pose.bucket, pose.stick, pose.boom)
    tip_position(pose.boom, 0.0, pose.bucket)
